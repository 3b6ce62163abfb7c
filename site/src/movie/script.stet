// Edits finished films into a silent movie, with title cards that remark on what happened.
import ../rules/film { Film, Frame }
import ../rules/scene { Scene, role_of }
import ../rules/town { Town }

pub data Card { heading: Text, line: Text = "" }

pub type Clip =
  | countdown
  | card(Card)
  | opening(Scene)
  | action(Scene, Frame)
  | closing(Scene, Town)

pub fn Clip.milliseconds(self) -> F64 {
  match self {
    :countdown => 1500.0
    :card(_) => 1900.0
    :opening(_) => 1100.0
    :action(_, frame) => 800.0 + 240.0 * F64(frame.roll.beats.size - 1)
    :closing(_, _) => 2000.0
  }
}

// For someone who can't see the screen.
pub fn Clip.description(self) -> Text {
  match self {
    :countdown => "The countdown"
    :card(card) => "{card.heading} {card.line}".trim()
    :opening(_) => "The wagons wait"
    :action(_, frame) => "The wagons roll, at gap {frame.gap}"
    :closing(_, _) => "The wagons are parked"
  }
}

// The last clip is a card, which stays on the screen.
pub fn script_for(films: [Film]) -> List<Clip> {
  var clips: List<Clip> = [:countdown]
  for film in films { clips.append(scene_clips(film)) }
  frames = films.sum(film => film.frames.size).with_noun("frame", "frames")
  clips.push(:card(Card { heading: "The End", line: "Shot in {frames}. No wagon was harmed." }))
  clips
}

fn scene_clips(film: Film) -> List<Clip> {
  names = List.filled_by(film.scene.wagons.size, wagon => role_of(wagon).title)
  title = Card { heading: film.scene.title, line: "starring {listed(names)}" }
  var clips: List<Clip> = [:card(title), :opening(film.scene)]
  var used = List<Event>()
  for frame in film.frames {
    clips.push(:action(film.scene, frame))

    // A joke is only told once in a scene.
    (event, wagon) = events(film.scene, frame).first_where(it => not used.has(it.0)) else continue
    used.push(event)
    clips.push(:card(remark(event, role_of(wagon).title)))
  }

  clips + [:closing(film.scene, film.town())]
}

fn listed(names: [Str]) -> Text {
  if names.size < 2 { return names.join("") }
  "{names[..names.size - 1].join(", ")} and {names[names.size - 1]}"
}

// These are in order of how much they deserve a card.
type Event = standoff | blocked | fence | tie | backward

// What happened in a frame and to which wagon, with the most remarkable first.
fn events(scene: Scene, frame: Frame) -> List<(Event, Int)> {
  var found = List<(Event, Int)>()
  for i, wagon in scene.wagons {
    event: Event = match frame.roll.stopped_by(i) {
      some(:standoff(_)) => :standoff
      some(:wagon(_)) => :blocked
      some(:street_end) => :fence
      none if wagon.wheel.is_tie(frame.gap) => :tie
      none if frame.roll.distance(i) < 0 => :backward
      none => continue
    }

    found.push((event, i))
  }

  found.sorted_by(it => Int(it.0))
}

fn remark(event: Event, name: Str) -> Card {
  match event {
    :standoff => Card { heading: "“After you.”", line: "“No, no. After you.”" }
    :blocked => Card { heading: "“Whoa, there!”", line: "cried {name}, not a moment too soon." }
    :fence => Card { heading: "“Who put that there?”", line: "{name} had run out of West." }
    :tie => Card { heading: "Forward? Or back?", line: "{name} could not decide." }
    :backward => Card { heading: "“Giddy up!”", line: "said {name}, and went backward." }
  }
}

// The clip that's showing after this long, and how many milliseconds into it that is. It's none
// once the movie is over.
pub fn clip_at(clips: [Clip], elapsed: F64) -> (Int, F64)? {
  var start = 0.0
  for i, clip in clips {
    if elapsed < start + clip.milliseconds() { return (i, elapsed - start) }
    start += clip.milliseconds()
  }

  none
}
