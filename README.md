# Wagons on Film

Wagons on Film is a puzzle game that you play in a browser. In old films a wheel can seem to spin
backward, and here the wagons believe the camera. You choose the gap between two frames, and every
wagon rolls whichever way its spokes appear to turn. Park them all on their marks before the film
runs out, and then watch the result as a silent movie.

There are twelve written scenes and 999 improvised ones. You can also make your own, and send a
friend a link to a scene or to your movie.

## Running it

You need Stet, whose pages are experimental, and Node 22.15 or later. The game has only been tried
in Chromium. Run this in the project's folder:

    stet run --watch

1. Open <http://127.0.0.1:8080/?scene=1>. The page says "Ada needs +7", so her wagon has seven
   squares to go.
2. Choose gap 4. A pale ghost shows where she'll stop. Press **Shoot at gap 4**, and the page says
   "Ada needs +3".
3. Once she has stopped, choose gap 3 and press **Shoot at gap 3**. The page says "All parked in 2
   frames, the fewest possible!"
4. Press **Watch the movie**.

If you change the code, `stet test --scripts` runs the tests, for which it needs Chromium, and
`stet prove` proves the claims. `stet release` writes the site to site/dist.

## What's proved

Everything in this section holds for every input, whenever the code gives an answer. It's all about
what the game works out. Drawing that, putting it into words, and getting it into and out of the
address and the browser's storage are [only tested](#whats-only-tested).

**Wheels and rolling**

- The apparent turn is the smallest that gives the same picture as the true turn. At a tie it's 0,
  and the wagon doesn't move.
- The angle that's worked out for a wheel on film goes on by its speed times the gap in each
  picture. Except at a tie, that looks the same as its apparent turn.
- No two wagons ever share a square, and none leaves its street, passes through another, or goes
  against its apparent turn or beyond it.
- The wagons roll together, and stop just as [the rules](#shooting) say, so there's only one place
  where each can end. A roll always comes to an end, and only when no wagon can move.
- A wagon is given a reason for stopping exactly when it ends short. The reason is true, and names
  the right wagon. If Ada is in a standoff with Bess, then Bess is in one too.
- The time that's worked out for a roll is at least the time that's allowed for a double click.

**Films and links**

- Shooting a frame records the chosen gap, and leaves the wagons where the preview said.
- A film never has more than its scene's frames, each frame starts where the last one ended, and a
  cut keeps the earlier frames as they were.
- A scene is finished exactly when every wagon is on its mark, and no frame is shot after that.
- A link's two codes read back as the same scene number, improvisation number or homemade scene, and
  the same gaps. In the same scene, those leave the wagons in the same places after every frame.
- A link's gaps are only ever played in the scene that its code is read as. If it's read as none,
  the film is blank, and the link counts as leading nowhere unless both codes are missing.

**Homemade scenes**

- Every homemade scene, from any link, can be finished in its par and in no fewer frames. Every
  scene that has a par from 1 to 4 is accepted.
- Its code reads back as the same title, map and wagons. A code that's cut short is never read as a
  homemade scene.
- The workshop's verdict is the first of these that's true: two wagons share a start, two share a
  mark, all are already parked, four frames aren't enough, or it's playable. It names the first such
  pair, or gives the true par.
- Fix the marks changes only marks, and leaves a scene that takes one to four frames. No other fix
  moves them fewer squares in all. If no two wagons share a start, it finds a fix whenever there is
  one.
- The Homemade list leaves out no scene that it has found and recognized in storage. An entry's best
  film finishes its scene, and is no longer than any other finished film that was found for it.
- Renaming keeps a scene's map, wagons and par, so any gaps leave its wagons where they did before.
- The plan for a renaming moves the scene's place in the list, and every film of it that the tab
  knows of, to the new title. The only other thing to go is the place of a copy that had that title.
- The plan for a removal deletes only files under the scene's own code, and the tab still has every
  other scene's place and films.

**Saving and sound**

- Once a finished film of a written scene is recorded, that scene has a best film that's no longer,
  and the other scenes' are as they were. Recording never loses a best film, or makes one longer.
- When the two saved copies of those films are put together, each scene has a film that's no longer
  than any finished one in either.
- Saving a homemade scene or its film only adds files. It goes on to delete a renamed scene's old
  files only if the browser refused none of the new ones.
- Every write to storage goes through one of five functions. They record a written scene's film,
  save a homemade scene, remove one, delete a renamed one's old files, and switch the sound.
- No note starts while the sound is off. Only one function hands notes to the speaker, and no other
  file uses the browser's audio.

## What's only tested

These are tried on examples, on random inputs or against slow models. None of them is proved.

- **Scenes.** All 1,011 can be finished in their par and no fewer frames, and each code still gives
  the puzzle that it first did. Hints finish a written scene after any mistakes.
- **The page.** Its figures, sentences, flags and keys are right, and a double click shoots one
  frame. A wrong code such as `?scene=99` leads nowhere, and Copy link gives the right link.
- **The history.** Back and Forward follow the rules, even past a dialog that was left for another
  page.
- **The workshop.** Its controls and drafts follow the rules, and its number of ways is right.
- **The Homemade list.** It recognizes each saved scene, and has it once and in order. Rename and
  Remove carry out their plans, and a new title shows everywhere. A renamed scene's old files stay
  until all its new ones are written, even if a scene with its old title is removed.
- **Saving.** Finishing a scene records its film. Films outlast reloads, saves from two tabs, and a
  saved text that's spoiled.
- **Pictures.** In a few scenes, pixels are read back for the wagons, ghosts, signs, marks and
  spokes, and for a wheel's angle in each picture of the movie. Wagons keep apart as they're drawn,
  and their spokes seem to turn the way that they roll.
- **Screens.** The page fits screens from 320 pixels wide, can be read with forced colors, and
  outlasts a restart of the graphics. Phones and forced colors are simulated.
- **Sound.** The button sets the switch, and notes start while it's on. Nothing checks what they
  sound like.

Two more things are checked as the game runs. A saved film is replayed each time it's read, and
counts only if it finishes its scene. A scene's wagons have to start on their streets, and apart.

## The rules

### These must always hold

- A scene's code always means the same puzzle, so older links and saved films mean what they did.
- A link gives the very scene and film that were copied, with the title that the scene had then.
- Every homemade scene that opens can be finished in its par and no fewer frames, whatever its link
  says. A link whose scene is cut short, or isn't playable, leads nowhere.
- While the browser keeps its storage, only Remove loses a homemade scene or its best film. It never
  takes another scene's place in the list or its best film, even when the storage is full.
- Renaming never changes a scene's map, wagons or par.

### Shooting

- A gap is from 1 to 9, and a rim has 60 steps. Between two frames a wheel really turns its speed
  times the gap.
- Its apparent turn is the smallest one, forward or back, that gives the same picture of the spokes.
  The wagon rolls a square for each step of that. An exact tie leaves it still.
- The wagons roll together, a square at a time, and stop before colliding. One whose next square is
  taken goes on if it clears. Two that reach for the same square both stay out of it, so no wagon
  has priority.
- A street ends at a fence, which stops a wagon too. It doesn't reach for the square beyond.
- The preview shows where each wagon will really end up. The chart flags each turn that would be
  stopped short, from where the wagons now stand.
- A wagon on its mark isn't held there. They all have to be on their marks after the same frame.
- A scene's par is the fewest frames that finish it, and it has one more to spare. Finishing without
  that one earns a star. Undo, Retake and Hint are free.
- Shoot is ignored while the wagons roll. That takes at least half a second, so a double click
  shoots one frame.

### The address and the history

- The address holds the scene and its film. A real scene with a damaged film keeps the frames up to
  the first that can't be shot.
- An address that names no real scene opens the first that's unfinished, with a blank film, and
  stays with it. Unless its `scene` and `film` are both missing or empty, the page says that the
  link leads nowhere, until a frame is shot.
- Choosing another scene starts it afresh, and Back returns to the film that was left. Choosing the
  scene that's open keeps its film.
- Back restores a finished film that was cut, even after new frames, and Forward returns to the
  newer attempt. Shooting, cutting an unfinished film and renaming add no steps.
- The movie, Scenes, the workshop and How it works each have a step, with `#dialog` on its address.
  Back closes them, and never changes the film behind them. From the question of Rename or Remove,
  it closes Scenes too.
- Closing one in any other way uses its step up. Forward reopens it unless the film has changed
  since. A reload closes it, and a link that loads the page never opens one.
- One that's left for another page keeps its step. If it can't be reopened there, Back and Forward
  pass over it. They never get stuck short of a page that's still in the history.

### The workshop

- **Make a scene**, in Scenes, opens the workshop on a copy of the open scene. Each scene has its
  own draft until the page is reloaded, even after Play.
- A scene has a title, one of five maps, and one to four wagons. A title has up to 40 Unicode code
  points, and spaces at its ends are dropped. Changing a title here makes another scene.
- After each change the workshop says what's wrong, or else the par and how many films of that
  length finish it. Pairs are named in the order Ada and Bess, Ada and Clem, Ada and Dot, Bess and
  Clem, and so on. **Fix the marks** makes it playable by moving the marks the fewest squares.
- A tap only places a start or a mark on the chosen wagon's own street. On another map or street,
  each keeps its place, or takes the nearest that there is.
- When a wagon is removed, those after it move up a name.
- **Copy link** gives the scene to a friend. **Play** lists it in Scenes, and opens it with a blank
  film, even if it's the open scene. A scene that's already listed keeps its place.

### The Homemade list

- Finishing a friend's scene doesn't list it. The film is kept, and shows if Play lists it later.
- Watch all my scenes plays the homemade ones after the written ones, in the list's order.
- A homemade scene's Next scene is the first unfinished written one, or scene 1 if there's none.
- **Rename**, beside Remove, gives a scene another title by the workshop's rules. The scene keeps
  its place, its best film and its draft, which takes the new title unless it has its own. If it's
  open, the page and its address take the title, and the film so far stays.
- Renaming a scene to the title of a listed copy of the same puzzle makes them one entry. It's in
  the renamed one's place, and has the better of their films.
- After a renaming, the old title is another scene, like a friend's, and Play lists it afresh. Until
  that happens or the page is reloaded, the scene's earlier steps take the new title when Back or
  Forward comes to them. After that they're like old links.

### Saving

- The browser keeps your homemade scenes, and your best film of each written or homemade one.
- The written scenes' films are saved twice: together in one text, and each as a file. If a crash,
  damage or another tab's save spoils the text, the files bring them back when the page next opens.
- Homemade scenes and their films are only kept as files. If the browser refuses one, the player is
  told, and it's tried again at the next save in that tab. Until a renaming is saved, the scene is
  kept under its old title.

### Pictures and sound

- In the town and on the film strip, each square that a wagon rolls leaves its spokes looking one
  step further on. So they show how far it really got, even if it was stopped short.
- A mark that a ghost or another wagon covers has its letter on a badge, in front of them, and not
  on the ground.
- The picture of the town shows every building whole, except in the movie's close-ups.
- On a screen that's wider than it's tall, from 667 by 320 pixels, the whole town, the chart and
  Shoot can be scrolled into sight together, and the movie is centered.
- With forced colors, light or dark, every number and name can be read, and whatever is chosen is
  marked.
- When the browser's graphics restart, every picture comes back by itself. The film and the draft
  are kept, and the movie goes on.
- No note starts while the sound is off, but one that has begun rings out.

## Limits

- The browser's storage can be full or cleared. If it's full, the player is told, and a film that
  couldn't be saved may be lost when the tab closes.
- A written scene's film has no file to bring it back if the browser refuses files, or if a version
  without them saved it and no written scene has been finished since.
- With full storage, a scene that's renamed and then removed may come back under its old title. So
  may a removed scene that had taken the old title of one whose renaming wasn't yet saved.
- A film that's finished under an old title, as from an old link or in another tab that still has it
  open, is kept for that title. The renamed scene doesn't get it.
- Tabs don't take turns to rename. Two that give two copies of a puzzle each other's titles in the
  same instant can lose a film that both copies had.
- A renaming that's interrupted, by a crash or a reload, may list both titles.
- Typing in a full title pushes its end off, and spaces at its start count while it's typed.
- A reload drops a draft without asking.
- As in any browser, a new step drops those that were ahead. So opening the movie or a dialog after
  Back drops the newer film.
- An address that ends in `#dialog` may reopen that tab's last dialog.
- At far fewer than 30 pictures a second, spokes in the town may seem to turn the wrong way.

## The code

The page starts in site/src/app.stet. Beside it are these:

| Where | What it has |
|-|-|
| rules/ | The game and most of its claims, with no vars or views |
| address.stet | The open scene and its film, which it reads from the address and writes there |
| studio.stet, keys.stet | What the player does: choosing a gap, shooting, cutting and opening a scene |
| playback.stet, hints.stet | The roll that's playing out, and the hint |
| overlay.stet | What's open over the scene, and its step in the history |
| empty_step.stet | What happens at such a step when there's nothing to show |
| best_films.stet | The saving of the written scenes' best films |
| draft.stet, shelf.stet, renaming.stet | Homemade scenes as they're made, kept and renamed |
| sound.stet, speaker.stet | The sound's switch, and the browser's audio |
| views/, paint/, movie/ | The page's parts, the drawing of the town, and the movie |
| helpers/ | What the tests share: models of the rules, driving the page, and reading pixels |

A file's tests are beside it. history.tests covers Back and Forward, and screens.tests covers
fitting the screen. The scripts in test/ drive Chromium themselves, for what a page test can't
arrange: forced colors, a restart of the graphics, a refused clipboard, and a history that spans
several pages.

The spec functions and the tests' slow models look like the code that they check, and have to stay
separate from it. rules/links.tests has the scenes' fingerprints, which mustn't be updated to make a
change pass.

The page uses Stet's look, icons, dialogs, tabs, toasts and shortcuts. It leaves these parts:

- extra/data_table, because the chart of gaps is a group of radio buttons, with no rows to sort,
  filter or select. Nor has the workshop's chart of turns, whose ten narrow columns have to stay
  side by side on a phone.
- storage.records for homemade scenes, because the claim about who writes to storage can't cover it.
- extra/undo, because a film is already the list of its steps, and is kept in the address.
- toasts for a bad link's message, which has to be there still when a link that was opened in a
  background tab is looked at.
- extra/zoomable, because the whole town fits the picture, and the arrow keys choose the gap.
