// The player's best film of each written scene, as it's kept in this browser.
import browser
import storage
import ./rules/archive { Archive, Reel }
import ./rules/film { Film }
import ./rules/slate { SceneNumber }

// The slot is there as soon as the page opens, and other tabs hear of it. But it's one text, which
// a crash, damage or another tab's save can spoil. So each best film is also kept as an empty file
// with its reel's name, and none of those is ever removed.
live saved = storage.slot("archive", Archive())
const reel_folder = "reels/"
var reels = List<Reel>()

pub live archive = @saved.value.with_reels(@reels)

// The scene for an address that names none. It's settled as the page opens, so that it can't change
// under the player.
pub var first_scene = @archive.first_unfinished()

task read_reels {
  // If the browser refuses access to files, the slot is all that there is.
  files = await Storage.files(reel_folder) else return
  @reels += files.filter_map(((key, _)) => Reel.parse(try key.strip_prefix(reel_folder)))
  @first_scene = @archive.first_unfinished()
}

// A claim in app.stet says that nothing else writes the archive.
pub action offer(number: SceneNumber, finished: Film) {
  overlap if running

  @saved.change(it => it.offer(number, finished))

  // This takes in any film that's only in the slot, as when its file couldn't be written.
  for reel in @archive.reels().filter(it => not @reels.has(it)) {
    if await Storage.set_file(reel_folder + reel.name(), File([""], "reel")) { @reels.push(reel) }
  }
}
