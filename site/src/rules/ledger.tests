import random
import ./keepsakes

// They're all copies of one puzzle, and there are few, so that files' names often meet.
const codes: List<Text> = ["hay", "oats", "rye"]
const films: List<Text> = ["44", "134"]

// A scene as the player knows it. `saved` is its place and its films as they were when everything
// was last saved, and `codes` has each code that it has had since.
data Story { codes: List<Text>, saved: List<Keepsake> = [] }

// A tab, its browser's files, and the scenes that should be in its list, by their codes.
data World {
  ledger: Ledger = Ledger(),
  files: List<Keepsake> = [],
  scenes: Map<Text, Story> = Map(),
}

fn listed(keepsakes: [Keepsake]) -> List<Text> {
  codes.filter(code => keepsakes.any(it => it is :listing(scene, _) and scene == code))
}

fn World.settle(edit self) {
  for code in @scenes.keys() {
    @scenes[code] = Story { codes: [code], saved: @ledger.kept().filter(it => it.scene() == code) }
  }
}

fn World.reload(edit self) {
  @ledger = Ledger()
  @ledger.note_files(@files)
  @scenes = Map.of(listed(@files), code => (code, Story { codes: [] }))
  @settle()
}

fn World.save_one(edit self) {
  keepsake = @ledger.next_to_save() else return
  if not @files.has(keepsake) { @files.push(keepsake) }
  @ledger.note_saved(keepsake)
}

fn World.delete(edit self, keepsake: Keepsake) {
  @files.retain(it => it != keepsake)
  @ledger.note_deleted(keepsake)
}

fn World.catch_up(edit self) {
  while @ledger.next_to_save() is not none { @save_one() }
  while @ledger.next_to_delete() is some(keepsake) { @delete(keepsake) }
  expect @files.all(it => @ledger.kept().has(it)) and @ledger.kept().all(it => @files.has(it))
}

fn World.play(edit self, code: Str, now: Int) {
  @ledger.keep([keepsakes.listing_for(@ledger.kept(), code, now)])
  _ = @scenes.get_or_insert(code, Story { codes: [code] })
}

fn World.rename(edit self, from: Str, to: Str) {
  if from == to { return }
  story = @scenes.swap_remove(from) else return
  @ledger.rename(from, to)
  edit merged = @scenes.get_or_insert(to, Story { codes: [to] })
  merged.codes += story.codes
  merged.saved += story.saved
}

fn World.remove(edit self, code: Str) {
  if @scenes.swap_remove(code) is none { return }
  @ledger.drop_unsaved(code)
  for keepsake in @ledger.remove(code) { @delete(keepsake) }
  expect not @ledger.kept().any(it => it.scene() == code)
}

// Whether a reload would show this of the scene, under a title that it has had.
fn World.would_find(self, story: Story, keepsake: Keepsake) -> Bool {
  listed(@files).any(
    code => story.codes.has(code) and match keepsake {
      :listing(_, _) => true
      :film(_, gaps) => @files.has(:film(code, gaps))
    }
  )
}

// The storage is mostly full. Now and then it has room for one file, or for all.
test "whatever is made, renamed or removed, a reload would find what was saved of the rest" (
  seed: Int,
) {
  var dice = random.new(seed)
  var world = World {}
  for now in 0..400 {
    (code, other) = (codes[dice.below(codes.size)], codes[dice.below(codes.size)])
    match dice.below(20) {
      0..=3 => world.play(code, now)
      4..=7 => world.ledger.keep([:film(code, films[dice.below(films.size)])])
      8..=12 => world.rename(code, other)
      13 | 14 => world.remove(code)
      15 | 16 => world.save_one()
      17 => if world.ledger.next_to_delete() is some(keepsake) { world.delete(keepsake) }
      18 => world.catch_up()
      else => world.reload()
    }

    if world.ledger.next_to_save() is none { world.settle() }
    expect listed(world.ledger.kept()) == world.scenes.keys().sorted()
    for _, story in world.scenes {
      expect story.saved.filter(it => not world.would_find(story, it)) == []
    }
  }
}
