# Wagons on Film

In old films a wheel can seem to spin backward. In this puzzle the wagons believe the camera: you
choose the gap between two frames, and every wagon rolls whichever way its spokes appear to turn.
Park them all on their marks before the film runs out, and then watch the result as a silent movie.

Choose a gap from 1 to 9, see where the pale ghosts land, and press **Shoot**. Undo, Retake and Hint
are free. There are twelve written scenes and 999 improvised ones, and you can make your own. The
address holds the scene and your film, so a link shows a friend your movie. Your homemade scenes are
kept in the browser, and so is your best film of each written or homemade one.

    stet run --watch    # serves it at http://127.0.0.1:8080
    stet test           # runs the tests, for which it needs Chromium
    stet prove          # proves the claims
    stet release        # writes the site to site/dist

It's written in Stet, whose pages are experimental, and needs Node 22.15 or later to build. It has
only been tried in Chromium.

## The rules

- A rim has 60 steps. Between two frames a wheel really turns its speed times the gap.
- Its apparent turn is the smallest one, forward or back, that gives the same picture of the spokes.
  The wagon rolls a square for each step of that. An exact tie leaves it still.
- Wagons stop before colliding, and the preview shows where each will really end up.

The brief left these open, so they were decided here:

- The wagons roll together, a square at a time. One whose next square is taken stops, and goes on if
  it clears. Two that reach for the same square both stay out of it, so no wagon has priority.
- A street ends at a fence, which stops a wagon too. It doesn't reach for the square beyond.
- A wagon on its mark isn't held there. They all have to be on their marks after the same frame.
- A scene has one frame more than it needs. Finishing without that one earns a star.
- In the town and on the film strip, each square that a wagon rolls leaves its spokes looking one
  step further on. So they show how far it really got, even if it was stopped short.
- Choosing another scene starts it afresh, and Back returns to the film that was left. Choosing the
  scene that's open keeps its film.
- Back restores a finished film that was cut, even after new frames, and Forward returns to the newer
  attempt. Shooting, and cutting an unfinished film, add no steps. As in any browser, a new step
  drops those that were ahead, so opening the movie or a dialog after Back drops the newer attempt.
- The movie, Scenes, the workshop and How it works each have a step in the history, with `#dialog` on
  its address. Back closes them and does nothing else, and leaving in any other way uses that step
  up. Forward reopens one unless the film has changed since. A reload closes it, and a link never
  opens one.
- An address that names no real scene opens the first that's unfinished, with a blank film, and
  stays with it. Unless its `scene` and `film` are both missing or empty, the page says that the
  link leads nowhere, until a frame is shot. A real scene with a damaged film keeps the frames up to
  the first that can't be shot.
- A scene's code always means the same puzzle, since links and saved films depend on it.
- The chart flags each turn whose wagon would be stopped short, from where the wagons now stand.
- A mark that a ghost or another wagon covers has its letter on a badge, in front of them, and not
  on the ground.
- The picture of the town shows every building whole. The movie's close-ups still crop it.

## Homemade scenes

**Make a scene**, in Scenes, opens a workshop on a copy of the open scene. A scene has a title, one
of five maps, and one to four wagons. After each change the workshop says what's wrong with it, or
else its par and how many films of that length finish it. **Fix the marks** makes it playable by
moving the marks the fewest squares. **Play** opens it and lists it in Scenes, and **Copy link**
gives it to a friend.

**Rename**, beside Remove in the list, gives a scene another title by the workshop's rules. It keeps
its place and its best film. If it's open, the page and its address take the title, and the film so
far stays. Changing a title in the workshop makes another scene.

These must always hold:

- Every homemade scene that opens can be finished in its par and no fewer frames, whatever its link
  says. A link whose scene is cut short, or isn't playable, leads nowhere.
- A link gives the very scene and film that were copied, and older links mean what they did. So it
  has the title that it had when it was copied.
- While the browser keeps its storage, only Remove loses a homemade scene or its best film.
- Renaming never changes a scene's map, wagons or par.

These were left open, and decided here:

- A title's 40 characters are Unicode code points, and spaces at its ends are dropped.
- Pairs are named in the order Ada and Bess, Ada and Clem, Ada and Dot, Bess and Clem, and so on.
- On another map or street, a start or a mark keeps its place, or takes the nearest that there is.
  When a wagon is removed, those after it move up a name.
- A tap only places a start or a mark on the chosen wagon's own street.
- Each scene has its own draft until the page is reloaded, even after Play.
- Play always starts a blank film, even of the scene that's open. A scene that's already listed
  keeps its place in the list.
- Finishing a friend's scene doesn't list it. The film is kept, and shows if Play lists it later.
- Watch all my scenes plays the homemade ones in the list's order.
- Once all twelve are finished, a homemade scene's Next scene is scene 1.
- Renaming a scene to the title of a listed copy of the same puzzle makes them one entry. It's in
  the renamed one's place, and has the better of their films.
- After a renaming, the old title is another scene, like a friend's. A film that's finished from an
  old link, or in another tab that still has it open, is kept for that title. Play lists it afresh.
- Renaming adds no step to the history. Back from its question closes Scenes too, as from Remove's.
  Until the page is reloaded, earlier steps of a renamed scene take the new title when Back or
  Forward comes to them, unless the old title has been played again. Otherwise they're like old
  links.
- A scene's draft stays with it when it's renamed, and takes the new title unless it has its own.

## What's proved

These hold for every input, whenever the function returns.

**Wheels**

- The apparent turn gives the same picture as the true turn, and every other turn that does is
  larger. The exception is a tie between forward and back, where it's 0 and the wagon doesn't move.
- The angle that's worked out for a wheel in the movie or a close-up goes on by its speed times the
  gap in each picture. Except at a tie, that looks the same as its apparent turn. Counting the
  pictures, and drawing the wheel at that angle, are only tested.

**Rolling**

- No two wagons ever share a square, and none leaves its street. A wagon only moves one square at a
  time, into a square that was empty, so none passes through another.
- A wagon never goes against its apparent turn, or beyond it.
- In each beat, every wagon that has further to go rolls a square, unless that square is past the
  fence, or another wagon is on it or is reaching for it. So none sits out a beat, neither of two
  rivals gets the square, and there's only one place where each can end.
- A roll always comes to an end, and only when no wagon can move.
- A wagon is given a reason for stopping exactly when it ends short. The reason is true of where the
  wagons end, and names the right wagon. One that's named in a standoff is in a standoff too.
  Putting the reason into words is only tested.

**Films and links**

- Shooting a frame records the chosen gap, and leaves the wagons where the rules' preview said.
  Drawing that is only tested.
- The time that's worked out for a roll is at least half a second, so as to outlast a double click.
  That Shoot is ignored for that long is only tested.
- A film never has more than its scene's frames, each frame starts where the last one ended, and a
  cut keeps the earlier frames as they were.
- A scene is finished exactly when every wagon is on its mark, and no frame is shot after that.
- The codes in a link read back as the same scene number, seed or homemade scene, and the same gaps.
  In the same scene, those leave the wagons in the same places after every frame. That an old code
  still gives the same scene, and that the codes get into the address and out again, are only tested.
- A link's gaps are only ever played in the scene that it names. One that names no real scene gets
  none, and is marked as leading nowhere unless it has neither a scene nor a film. Taking those two
  from the address, and showing the film and the message, are only tested.

**Homemade scenes**

- For every homemade scene, from any link, some run of as many gaps as its par leaves every wagon
  on its mark, and no finished film is shorter. Every design that has a par from 1 to 4 is accepted.
- A homemade scene's code reads back as the same title, map and wagons, and one that's cut short
  anywhere reads as no design at all.
- The verdict is the first of the five that's true, names the first such pair, and gives the true
  par. The number of ways, and putting the verdict into words, are only tested.
- A fix changes only marks, and leaves a scene that takes one to four frames. No other such marks
  are fewer squares away in all. If the starts are apart, it only finds none when there are none.
- Of the saved names that were read, each listing of a playable scene gets an entry, whose best film
  is finished and is no longer than any finished one under that scene's code. The list's order, that
  a scene is there only once, and writing and reading the names, are only tested.
- A retitled scene has the new title, and the same map, wagons and par. Any gaps leave its wagons
  where they did before, so a film that finished it still does.
- The plan for renaming a listed scene moves its place in the list and all its films to the new
  title, and leaves none under the old. All else that it drops is the place of a copy that already
  had the new title. Carrying out the plan, and what the list then shows, are only tested.
- Writing a homemade scene or its film never deletes a file. The files that a renaming replaces are
  only deleted after a round of writing in which the browser refused nothing. That the round has all
  the new files is only tested, as is that Remove asks first, and takes only its own scene.

**Best films of written scenes**

- Offering a film never loses a scene's best film, or replaces it with a longer one.
- Once a finished film is offered for its scene, that scene has a best film that's no longer, and
  the other scenes' are as they were.
- Each best film is saved twice: in one text with the others, and as a file of its own. When the
  two are put together, each scene has a film that's no longer than any finished one in either.
  Writing the files, and reading their names back, are only tested.
- The compiler checks that only five functions write to the browser's storage: the one that offers a
  written scene's film, the two that save and remove homemade scenes, the one that deletes what a
  renaming has replaced, and the sound's switch. What they write, and that a finished film is
  offered, are only tested.

The proofs stop at the browser's storage, which can be full or cleared. If it's full, the player is
told, and a film that couldn't be saved may be lost when the tab closes.

If a crash, damage or another tab's save spoils the saved text, the files bring the films back when
the page is next opened. A film has only the text if the browser refuses files, or if a version
without them saved it and no written scene has been finished since.

Homemade scenes and their films are only kept as files. If the browser refuses one, the player is
told, and it's tried again at the next save in that tab. Until a renaming is saved, the scene is kept
under its old title, and a crash partway through can leave it listed under both. Tabs share no lock,
so two that give two copies of a puzzle each other's titles in the same instant could lose a film
that both copies had.

**Sound**

- No note starts while the sound is off. One function hands notes to the speaker, and does so only
  while the sound is on. The compiler checks that nothing else calls the speaker, and that no other
  file uses the browser's audio. That the button sets the switch, and that the shutter, the fanfare
  and the piano do play while it's on, are only tested. A note that has begun rings out.

## What's checked as it runs

- A saved film is replayed each time it's read, and counts only if it finishes its scene.
- A scene's wagons are checked to start on their streets and apart, as it's made.

## What's only tested

- Every one of the 1,011 scenes can be finished in the frames that it says, and trying every shorter
  film finds none that does. That also shows that the generator comes to an end for each seed.
- Every scene still has the title, par, streets, wheels, starts and marks that it first had.
  rules/links.tests has their fingerprints, which mustn't be updated to make a change pass.
- The verdict, with its number of ways, and the fix agree with trying every film on 150 random
  layouts. Those that are playable can be shot at par, and in no fewer frames.
- The workshop's controls, taps and drafts, Play and Copy link, and the Homemade list across reloads
  and two tabs.
- Rename's question, and the new title in the list, the page, the history, movies, links and drafts.
  That includes renaming with full storage, and in two tabs.
- Which turns the chart flags, which marks get a badge and so have no letter on the ground, and that
  buildings fit the picture.
- Following the hints finishes a written scene after any mistakes, and the solver agrees with trying
  every film on a sample of positions.
- The order in which wagons are listed makes no difference, and they keep apart while they're drawn.
- On an open road, a wheel's spokes in the town differ between two frames by its apparent turn. In
  the written scenes they seem to turn the way that the wagon rolls, at 30, 60 and 144 pictures a
  second. On a much slower screen they may not.
- Best films outlast a saved text that's undone, removed, cut short or overwritten.
- For every gap in the first two frames of each written scene, the ghosts are placed where a shot
  leaves the wagons, and the sentence about each wagon gives the true distance and reason.
- In a few scenes, pixels are read back: the wagons, ghosts, arrows and stop signs on streets that
  run both ways, their colors, marks and stars, the stills, the count of spokes on wagons, ghosts
  and close-ups, and a wheel's angle in each picture of a roll in the movie.
- Back never changes the scene or the film behind the movie or a dialog, and restores a finished
  film that was cut. Back and Forward are compared with a plain model, over random runs of moves.
- The page's other figures and sentences, undo, keys, links, saving from two tabs, double clicks,
  and fitting screens from 320 pixels wide.

The few lines that pass a note to the browser, to start at once, run in the tests. But nothing checks
what they play, or what it sounds like.

## The code

In site/src, rules/ has the game, with no vars or views. paint/ draws the town, movie/ edits and
projects the movie, studio.stet has the state, overlay.stet has what's open over the scene,
draft.stet has the workshop's drafts, shelf.stet keeps homemade scenes, and views/ has the page's
parts.

The page uses Stet's look, icons, dialogs, tabs, toasts and shortcuts. It leaves these parts:

- extra/data_table, because the chart of gaps is a group of radio buttons, in which you choose a
  column. It has no rows to sort, filter or select. Nor has the workshop's chart of turns, whose ten
  narrow columns have to stay side by side on a phone.
- storage.records for homemade scenes, because the claim about who writes to storage can't cover it.
- extra/undo, because a film is already the list of its steps, and is kept in the address.
- toasts for a bad link's message, which has to be there still when a link that was opened in a
  background tab is looked at.
- extra/zoomable, because the whole town fits the picture, and the arrow keys choose the gap.
