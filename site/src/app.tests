import test_tabs { css, open_blank_tab, open_tab, role }
import ./helpers/models { homemade_code }
import ./helpers/page { heading, needs, open_workshop, shoot, status, strip }

with test_tabs

test "each gap lists the turn that every wheel would seem to make" {
  tab = open_tab("/?scene=3")
  expect tab.texts(css(".turn.ada")) == ["+3", "−4", "−1", "+2", "tie", "−2", "+1", "+4", "−3"]
  expect tab.texts(css(".turn.bess")) == ["+2", "+4", "+6", "−7", "−5", "−3", "−1", "+1", "+3"]
  expect needs(tab) == ["Ada needs +4", "Bess needs −4"]
}

test "a shot rolls the wagon forward or backward" {
  tab = open_tab("/")
  expect needs(tab) == ["Ada needs +7"]
  shoot(tab, [4])
  expect needs(tab) == ["Ada needs +3"]
  shoot(tab, [8])
  expect tab.is_visible(role(:img, "The town. Ada needs +5."))
  expect tab.is_focused("Shoot at gap 8")
}

test "a reload keeps the film" {
  tab = open_tab("/?scene=3")
  shoot(tab, [5])
  expect tab.address() == "/?scene=3&film=5"
  tab.reload()
  expect needs(tab) == ["Ada needs +4", "Bess needs +1"]
}

// The browser runs the generator as JavaScript, and links.tests runs it as native code.
test "an old link to an improvised scene opens the same puzzle and film" {
  tab = open_tab("/?scene=i500")
  expect heading(tab) == "Improvisation 500 Ruckus at Axle Flats"
  expect tab.texts(css(".build")) == [
    "Ada 10 spokes, speed 5",
    "Bess 6 spokes, speed 7",
    "Clem 12 spokes, speed 6",
    "Dot 5 spokes, speed 5",
  ]
  expect needs(tab) == ["Ada needs +2", "Bess needs −4", "Clem needs −3", "Dot needs −2"]
  for link in ["/?scene=i1&film=15", "/?scene=i500&film=84", "/?scene=i999&film=12"] {
    tab.visit(link)
    expect status(tab) == "All parked in 2 frames, the fewest possible!"
  }
}

const apology = "That link doesn't lead to a scene, so here's another."

test "a link to no scene opens the first scene with a blank film, and says so" {
  tab = open_tab(each("/?scene=99&film=43", "/?scene=i1000&film=15", "/?film=43", "/?scene=0"))
  expect heading(tab) == "Scene 1 A Stranger Rolls In"
  expect strip(tab) == ["start", "1", "2", "spare"] and needs(tab) == ["Ada needs +7"]
  expect tab.is_visible(apology)
  shoot(tab, [2])
  expect tab.address() == "/?scene=1&film=2" and not tab.is_visible(apology)
}

test "a link to no scene passes over the scenes that are finished" {
  tab = open_tab("/?scene=1")
  shoot(tab, [4, 3])
  tab.visit("/?scene=99&film=8")
  expect heading(tab) == "Scene 2 The Wrong Way" and tab.is_visible(apology)
  expect strip(tab) == ["start", "1", "spare"] and needs(tab) == ["Ada needs +4", "Bess needs −6"]
}

test "a bare address, or a real scene with a damaged film, gets no apology" {
  tab = open_tab("/")
  expect needs(tab) == ["Ada needs +7"] and not tab.is_visible(apology)
  tab.visit("/?scene=3&film=5x2")
  expect heading(tab) == "Scene 3 Of Two Minds" and not tab.is_visible(apology)
  expect strip(tab) == ["start", "gap 5", "2", "spare"]
}

test "a homemade scene's link has its title, its spare frame, hints and its movie" {
  tab = open_tab("/?scene={homemade_code("Hay & Oats")}")
  expect heading(tab) == "Homemade Hay & Oats"
  expect strip(tab) == ["start", "1", "2", "spare"]
  expect needs(tab) == ["Ada needs +4", "Bess needs −5"]
  tab.click("Hint")
  expect status(tab) == "Try gap 4."
  shoot(tab, [4, 4])
  tab.click("Watch the movie")
  tab.click("Copy link")
  link = "/?scene={homemade_code("Hay & Oats")}&film=44"
  expect tab.copied()?.ends_with(link) == true
  expect status(open_tab(link, browser: "friend")) == "All parked in 2 frames, the fewest possible!"
}

test "a homemade scene's Next scene is the first written one that's unfinished" {
  tab = open_tab("/?scene=1&film=4")
  shoot(tab, [3])
  tab.visit("/?scene={homemade_code("Hay")}&film=44")
  tab.click("Next scene")
  expect tab.address() == "/?scene=2"
}

test "a link to a homemade scene that's cut short, or isn't playable, leads nowhere" {
  // The last two have both marks on the crossing, and a wheel that never seems to turn.
  code = each(
    homemade_code("Hay").replace("z", ""),
    "h00020006030305010403080541z",
    "h0001000c05010841z",
  )
  tab = open_tab("/?scene={code}&film=44")
  expect heading(tab) == "Scene 1 A Stranger Rolls In" and tab.is_visible(apology)
  expect strip(tab) == ["start", "1", "2", "spare"]
}

test "a scene stays put when another tab finishes it" {
  (tab, other) = (open_tab("/"), open_tab("/?scene=1&film=4"))
  shoot(other, [3])
  expect heading(tab) == "Scene 1 A Stranger Rolls In"
}

type Detour = other_tab | help | same_scene | another_scene

test "after any detour, the scene and its film are as the player left them" {
  set_time_limit(120s)
  link = each("/", "/?scene=99&film=2", "/?scene=1&film=21")
  tab = open_tab(link)
  on_show = css(".set h2, .strip li, .need")
  before = tab.texts(on_show)
  for detour in Detour.all {
    match detour {
      :other_tab => shoot(open_tab("/?scene=1&film=4"), [3])
      :help => {
        tab.click("How it works")
        tab.press("escape")
      }
      :same_scene => {
        tab.click("Scenes")
        tab.click(css(".scene[aria-current]"))
      }
      :another_scene => {
        tab.click("Scenes")
        tab.click(css(".title", text: "2. The Wrong Way"))
        shoot(tab, [8])
        tab.back()
      }
    }

    expect tab.texts(on_show) == before
  }
}

test "the sound stays off once it's been turned off" {
  tab = open_tab("/")
  tab.click("Turn sound off")
  tab.reload()
  shoot(tab, [4])
  expect tab.is_visible("Turn sound on") and needs(tab) == ["Ada needs +3"]
}

test "random use never breaks the page" {
  set_time_limit(120s)
  tab = open_tab("/?scene=7")
  tab.set_frame_rate(4)
  tab.run_random_steps(60)
}

test "random use never breaks the workshop" {
  set_time_limit(120s)
  tab = open_blank_tab()
  tab.set_frame_rate(4)
  for _ in 0..4 {
    tab.visit("/?scene=7")
    open_workshop(tab)
    tab.run_random_steps(20)
  }
}
