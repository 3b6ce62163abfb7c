import ../rules/scenes { scenes }
import ../rules/slate { read_film }

fn story(number: Int, gaps: Str) -> List<Text> {
  script_for([read_film(scenes[number - 1], gaps)]).map(clip => clip.description())
}

test "a movie shows every frame in order, between its titles" {
  expect story(3, "58") == [
    "The countdown",
    "Of Two Minds starring Ada and Bess",
    "The wagons wait",
    "The wagons roll, at gap 5",
    "Forward? Or back? Ada could not decide.",
    "The wagons roll, at gap 8",
    "The wagons are parked",
    "The End Shot in 2 frames. No wagon was harmed.",
  ]
}

expect story(1, "43").has("A Stranger Rolls In starring Ada")
expect story(2, "8").has("“Giddy up!” said Bess, and went backward.")
expect story(4, "96").has("“Who put that there?” Bess had run out of West.")
expect story(7, "18").has("“Whoa, there!” cried Bess, not a moment too soon.")
expect story(8, "939").count(line => line.starts_with("“After you.”")) == 1
expect story(11, "168").has("“Whoa, there!” cried Clem, not a moment too soon.")
expect story(11, "168").has("“Giddy up!” said Dot, and went backward.")
expect story(12, "1583").has("High Noon starring Ada, Bess, Clem and Dot")

test "each clip starts as the one before it ends" {
  clips: List<Clip> = [:countdown, :card(Card { heading: "The End" })]
  expect clip_at(clips, 1499.0) == some((0, 1499.0))
  expect clip_at(clips, 1500.0) == some((1, 0.0))
  expect clip_at(clips, 3400.0) is none
}
