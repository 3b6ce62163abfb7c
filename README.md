# Wagons on Film

In old films a wheel can seem to spin backward. In this puzzle the wagons believe the camera: you
choose the gap between two frames, and every wagon rolls whichever way its spokes appear to turn.
Park them all on their marks before the film runs out, and then watch the result as a silent movie.

Choose a gap from 1 to 9, see where the pale ghosts land, and press **Shoot**. Undo, Retake and Hint
are free. There are twelve written scenes and 999 improvised ones, and you can make your own. The
address holds the scene and your film, so a link shows a friend your movie. Your homemade scenes are
kept in the browser, and so is your best film of each written or homemade one.

    stet run --watch       # serves it at http://127.0.0.1:8080
    stet test --scripts    # runs the tests, for which it needs Chromium
    stet prove             # proves the claims
    stet release           # writes the site to site/dist

It's written in Stet, whose pages are experimental, and needs Node 22.15 or later to build. It has
only been tried in Chromium.

## The rules

- A rim has 60 steps. Between two frames a wheel really turns its speed times the gap.
- Its apparent turn is the smallest one, forward or back, that gives the same picture of the spokes.
  The wagon rolls a square for each step of that. An exact tie leaves it still.
- Wagons stop before colliding, and the preview shows where each will really end up.

The brief left these open, so they were decided here:

- The wagons roll together, a square at a time. One whose next square is taken stops, and goes on if
  it clears. Two that reach for the same square both stay out of it, so no wagon has priority.
- A street ends at a fence, which stops a wagon too. It doesn't reach for the square beyond.
- A wagon on its mark isn't held there. They all have to be on their marks after the same frame.
- A scene has one frame more than it needs. Finishing without that one earns a star.
- In the town and on the film strip, each square that a wagon rolls leaves its spokes looking one
  step further on. So they show how far it really got, even if it was stopped short.
- Choosing another scene starts it afresh, and Back returns to the film that was left. Choosing the
  scene that's open keeps its film.
- Back restores a finished film that was cut, even after new frames, and Forward returns to the newer
  attempt. Shooting, and cutting an unfinished film, add no steps.
- The movie, Scenes, the workshop and How it works each have a step in the history, with `#dialog` on
  its address. Back closes them and does nothing else, and leaving in any other way uses that step
  up. Forward reopens one unless the film has changed since. A reload closes it, and a link that
  loads the page never opens one.
- One that's left for another page keeps its step. If it can't be reopened there, Back and Forward
  pass over it. They never get stuck short of a page that's still in the history, and Back never
  changes the film behind a movie or dialog.
- An address that names no real scene opens the first that's unfinished, with a blank film, and
  stays with it. Unless its `scene` and `film` are both missing or empty, the page says that the
  link leads nowhere, until a frame is shot. A real scene with a damaged film keeps the frames up to
  the first that can't be shot.
- A scene's code always means the same puzzle, since links and saved films depend on it.
- The chart flags each turn whose wagon would be stopped short, from where the wagons now stand.
- A mark that a ghost or another wagon covers has its letter on a badge, in front of them, and not
  on the ground.
- The picture of the town shows every building whole. The movie's close-ups still crop it.
- On a screen that's wider than it's tall, from 667 by 320 pixels, the whole town, the chart and
  Shoot can be scrolled into sight together, and the movie is centered.
- With forced colors, light or dark, every number and name can be read, and whatever is chosen is
  marked.
- When the browser's graphics restart, every picture comes back by itself. The film and the draft
  stay as they were, and the movie goes on.

## Homemade scenes

**Make a scene**, in Scenes, opens a workshop on a copy of the open scene. A scene has a title, one
of five maps, and one to four wagons. After each change the workshop says what's wrong with it, or
else its par and how many films of that length finish it. **Fix the marks** makes it playable by
moving the marks the fewest squares. **Play** opens it and lists it in Scenes, and **Copy link**
gives it to a friend.

**Rename**, beside Remove in the list, gives a scene another title by the workshop's rules. It keeps
its place and its best film. If it's open, the page and its address take the title, and the film so
far stays. Changing a title in the workshop makes another scene.

These must always hold:

- Every homemade scene that opens can be finished in its par and no fewer frames, whatever its link
  says. A link whose scene is cut short, or isn't playable, leads nowhere.
- A link gives the very scene and film that were copied, and older links mean what they did. So it
  has the title that it had when it was copied.
- While the browser keeps its storage, only Remove loses a homemade scene or its best film.
- Removing a scene never takes another's place in the list or its best film, even when the storage
  is full.
- Renaming never changes a scene's map, wagons or par.

These were left open, and decided here:

- A title's 40 characters are Unicode code points, and spaces at its ends are dropped.
- Pairs are named in the order Ada and Bess, Ada and Clem, Ada and Dot, Bess and Clem, and so on.
- On another map or street, a start or a mark keeps its place, or takes the nearest that there is.
  When a wagon is removed, those after it move up a name.
- A tap only places a start or a mark on the chosen wagon's own street.
- Each scene has its own draft until the page is reloaded, even after Play.
- Play always starts a blank film, even of the scene that's open. A scene that's already listed
  keeps its place in the list.
- Finishing a friend's scene doesn't list it. The film is kept, and shows if Play lists it later.
- Watch all my scenes plays the homemade ones in the list's order.
- Once all twelve are finished, a homemade scene's Next scene is scene 1.
- Renaming a scene to the title of a listed copy of the same puzzle makes them one entry. It's in
  the renamed one's place, and has the better of their films.
- After a renaming, the old title is another scene, like a friend's. Play lists it afresh.
- Renaming adds no step to the history. Back from its question closes Scenes too, as from Remove's.
  Until the page is reloaded, earlier steps of a renamed scene take the new title when Back or
  Forward comes to them, unless the old title has been played again. Otherwise they're like old
  links.
- A scene's draft stays with it when it's renamed, and takes the new title unless it has its own.

## Limits

- A film that's finished under an old title, as from an old link or in another tab that still has it
  open, is kept for that title. The renamed scene doesn't get it.
- Tabs don't take turns to rename. Two that give two copies of a puzzle each other's titles in the
  same instant can lose a film that both copies had.
- A renaming that's interrupted, by a crash or a reload, may list both titles.
- With full storage, a scene that's renamed and then removed may come back under its old title. So
  may a removed scene that had taken the old title of one whose renaming wasn't yet saved.
- Typing in a full title pushes its end off, and spaces at its start count while it's typed.
- As in any browser, a new step drops those that were ahead. So opening the movie or a dialog after
  Back drops the newer film.
- A reload drops a draft without asking.
- An address that ends in `#dialog` may reopen that tab's last dialog.

## What's proved

These hold for every input, whenever the code gives an answer. They're about what the game works
out. Drawing it, putting it into words, and getting it into and out of the address and the browser's
storage are only tested.

**Wheels**

- The apparent turn gives the same picture as the true turn, and every other turn that does is
  larger. The exception is a tie between forward and back, where it's 0 and the wagon doesn't move.
- In the movie and the close-ups, a wheel's angle goes on by its speed times the gap in each
  picture. Except at a tie, that looks the same as its apparent turn. Counting the pictures is only
  tested.

**Rolling**

- No two wagons ever share a square, and none leaves its street. A wagon only moves one square at a
  time, into a square that was empty, so none passes through another.
- A wagon never goes against its apparent turn, or beyond it.
- The wagons roll in beats. In each, every wagon that has further to go rolls a square, unless that
  square is past the fence, or another wagon is on it or is reaching for it. So no wagon has
  priority, and there's only one place where each can end.
- A roll always comes to an end, and only when no wagon can move.
- A wagon is given a reason for stopping exactly when it ends short. The reason is true of where the
  wagons end, and names the right wagon. If Ada is said to be in a standoff with Bess, then Bess is
  in one too.

**Films and links**

- Shooting a frame records the chosen gap, and leaves the wagons where the preview said.
- Every roll is given at least the time that's allowed for a double click. That this is half a
  second, and that Shoot is ignored meanwhile, are only tested.
- A film never has more than its scene's frames, each frame starts where the last one ended, and a
  cut keeps the earlier frames as they were.
- A scene is finished exactly when every wagon is on its mark, and no frame is shot after that.
- A link has a code for its scene and a code for its film. They read back as the same scene number,
  improvisation number or homemade scene, and the same gaps. In the same scene, those leave the
  wagons in the same places after every frame. That an old code still gives the same puzzle is only
  tested.
- A link's gaps are only ever played in the scene that its code is read as. If it's read as none,
  the film is blank, and the link counts as leading nowhere unless both codes are missing. That a
  wrong code such as `?scene=99` is read as none is only tested.

**Homemade scenes**

- Every homemade scene, from any link, has a run of as many gaps as its par that parks every wagon,
  and no finished film is shorter. Every scene that has a par from 1 to 4 is accepted.
- A homemade scene's code reads back as the same title, map and wagons. One that's cut short
  anywhere is never read as a homemade scene.
- The workshop's verdict is the first of these that's true: two wagons share a start, two share a
  mark, all are already parked, four frames aren't enough, or it's playable. It names the first such
  pair, or gives the true par. The number of ways is only tested.
- Fix the marks changes only marks, and leaves a scene that takes one to four frames. No other fix
  moves them fewer squares in all. If no two wagons share a start, it finds a fix whenever there is
  one.
- The Homemade list leaves out no scene that it has found and recognized in storage. An entry's best
  film finishes its scene, and is no longer than any other finished film that was found for it.
  Recognizing a saved scene, and listing the right one, once and in order, are only tested.
- Renaming keeps a scene's map, wagons and par. Any gaps leave its wagons where they did before, so
  a film that finished it still does.
- Rename works out what to save and what to delete. That moves the scene's place in the list, and
  every film of it that the tab knows of, to the new title. The only other thing to go is the place
  of a copy that already had that title. Carrying this out is only tested.
- Saving a homemade scene or its film only adds files. It goes on to delete a renamed scene's old
  files only if the browser refused none of the new ones. That all the new ones were written by then
  is only tested.
- Remove works out what to delete. That's only files under the scene's own code, and the tab still
  has every other scene's place and films. Carrying this out is only tested, and so is leaving the
  files that a renamed scene is still saved under.

**Best films of written scenes**

- Recording a film never loses a scene's best film, or replaces it with a longer one.
- Once a finished film is recorded, its scene has a best film that's no longer, and the other
  scenes' are as they were. That finishing a scene records its film is only tested.
- Best films are saved twice: together in one text, and each as a file of its own. When the two are
  put together, each scene has a film that's no longer than any finished one in either.
- The compiler checks that only five functions write to the browser's storage. They record a written
  scene's film, save a homemade scene, remove one, delete a renamed one's old files, and switch the
  sound.

The proofs stop at the browser's storage, which can be full or cleared. If it's full, the player is
told, and a film that couldn't be saved may be lost when the tab closes.

If a crash, damage or another tab's save spoils the saved text, the files bring the films back when
the page is next opened. A film has only the text if the browser refuses files, or if a version
without them saved it and no written scene has been finished since.

Homemade scenes and their films are only kept as files. If the browser refuses one, the player is
told, and it's tried again at the next save in that tab. Until a renaming is saved, the scene is kept
under its old title.

**Sound**

- No note starts while the sound is off. One function hands notes to the speaker, and does so only
  while the sound is on. The compiler checks that nothing else calls the speaker, and that no other
  file uses the browser's audio. That the button sets the switch, and that the shutter, the fanfare
  and the piano do play while it's on, are only tested. A note that has begun rings out.

## What's checked as it runs

- A saved film is replayed each time it's read, and counts only if it finishes its scene.
- A scene's wagons are checked to start on their streets and apart, as it's made.

## What's only tested

- Every one of the 1,011 scenes can be finished in the frames that it says, and trying every shorter
  film finds none that does. That also shows that the generator comes to an end for each seed.
- Every scene still has the title, par, streets, wheels, starts and marks that it first had.
  rules/links.tests has their fingerprints, which mustn't be updated to make a change pass.
- The verdict, with its number of ways, and the fix agree with trying every film on 150 random
  layouts. Those that are playable can be shot at par, and in no fewer frames.
- The workshop's controls, taps and drafts, Play and Copy link, and the Homemade list across reloads
  and two tabs.
- Remove asks first, and takes only its own scene. In random runs of making, finishing, renaming and
  removing in one tab, with room for no files, some or all, a reload would always find what was
  saved of the other scenes.
- Rename's question, and the new title in the list, the page, the history, movies, links and drafts.
  That includes renaming with full storage, and in two tabs.
- Which turns the chart flags, which marks get a badge and so have no letter on the ground, and that
  buildings fit the picture.
- Following the hints finishes a written scene after any mistakes, and the solver agrees with trying
  every film on a sample of positions.
- The order in which wagons are listed makes no difference, and they keep apart while they're drawn.
- On an open road, a wheel's spokes in the town differ between two frames by its apparent turn. In
  the written scenes they seem to turn the way that the wagon rolls, at 30, 60 and 144 pictures a
  second. On a much slower screen they may not.
- Best films outlast a saved text that's undone, removed, cut short or overwritten.
- For every gap in the first two frames of each written scene, the ghosts are placed where a shot
  leaves the wagons, and the sentence about each wagon gives the true distance and reason.
- In a few scenes, pixels are read back: the wagons, ghosts, arrows and stop signs on streets that
  run both ways, their colors, marks and stars, the stills, the count of spokes on wagons, ghosts
  and close-ups, and a wheel's angle in each picture of a roll in the movie.
- Back never changes the scene or the film behind the movie or a dialog, and restores a finished
  film that was cut. Back and Forward are compared with a plain model, over random runs of moves.
  They get past a dialog that was left for a link, another site or a typed fragment.
- The town, the chart, Shoot and the movie fit wide screens of many sizes. Phones are simulated.
- In Chromium's two simulated themes of forced colors, texts have contrast, menus' values are whole,
  and choices show.
- Every canvas comes back as it was when Chromium's graphics process is restarted.
- The page's other figures and sentences, undo, keys, links, saving from two tabs, double clicks,
  and fitting screens from 320 pixels wide.

The few lines that pass a note to the browser, to start at once, run in the tests. But nothing checks
what they play, or what it sounds like.

## The code

In site/src, rules/ has the game, with no vars or views. paint/ draws the town, movie/ edits and
projects the movie, studio.stet has the state, overlay.stet has what's open over the scene,
draft.stet has the workshop's drafts, shelf.stet keeps homemade scenes, and views/ has the page's
parts. The scripts in test/ drive Chromium themselves, for what a page test can't arrange: forced
colors, a restart of the graphics, and a history that spans several pages.

The page uses Stet's look, icons, dialogs, tabs, toasts and shortcuts. It leaves these parts:

- extra/data_table, because the chart of gaps is a group of radio buttons, in which you choose a
  column. It has no rows to sort, filter or select. Nor has the workshop's chart of turns, whose ten
  narrow columns have to stay side by side on a phone.
- storage.records for homemade scenes, because the claim about who writes to storage can't cover it.
- extra/undo, because a film is already the list of its steps, and is kept in the address.
- toasts for a bad link's message, which has to be there still when a link that was opened in a
  background tab is looked at.
- extra/zoomable, because the whole town fits the picture, and the arrow keys choose the gap.
