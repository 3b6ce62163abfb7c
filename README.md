# Wagons on Film

In old films a wheel can seem to spin backward. In this puzzle the wagons believe the camera: you
choose the gap between two frames, and every wagon rolls whichever way its spokes appear to turn.
Park them all on their marks before the film runs out, and then watch the result as a silent movie.

Choose a gap from 1 to 9, see where the pale ghosts land, and press **Shoot**. Undo, Retake and Hint
are free. There are twelve written scenes and 999 improvised ones. The address holds the scene and
your film, so a link shows a friend your movie. Your best film of each written scene is kept in the
browser.

    stet run --watch    # serves it at http://127.0.0.1:8080
    stet test           # runs the tests, for which it needs Chromium
    stet prove          # proves the claims
    stet release        # writes the site to site/dist

It's written in Stet, whose pages are experimental, and needs Node 22.15 or later to build. It has
only been tried in Chromium.

## The rules

- A rim has 60 steps. Between two frames a wheel really turns its speed times the gap.
- Its apparent turn is the smallest one, forward or back, that gives the same picture of the spokes.
  The wagon rolls a square for each step of that. An exact tie leaves it still.
- Wagons stop before colliding, and the preview shows where each will really end up.

The brief left these open, so they were decided here:

- The wagons roll together, a square at a time. One whose next square is taken stops, and goes on if
  it clears. Two that reach for the same square both stay out of it, so no wagon has priority.
- A street ends at a fence, which stops a wagon too.
- A wagon on its mark isn't held there. They all have to be on their marks after the same frame.
- A scene has one frame more than it needs. Finishing without that one earns a star.

## What's proved

These hold for every input, whenever the function returns.

- The apparent turn gives the same picture as the true turn, and every other turn that does is
  larger. The exception is a tie between forward and back, where it's 0 and the wagon doesn't move.
- No two wagons ever share a square, and none leaves its street. A wagon only moves one square at a
  time, into a square that was empty, so none passes through another.
- A wagon never goes against its apparent turn, or beyond it. It ends short only if its next square
  is past the fence, or another wagon is on it or is trying to enter it.
- Shooting a frame leaves the wagons where the rules' preview said. Drawing that is only tested.
- A film never has more than its scene's frames, each frame starts where the last one ended, and a
  cut keeps the earlier frames as they were.
- A scene is finished exactly when every wagon is on its mark.

The claims share two small jobs with the code, which are only tested: turning a place on a street
into a square of the map, and finding where a film has left the wagons. That a saved film really
finishes its scene is checked each time it's read.

## What's only tested

- Every one of the 1,011 scenes can be finished in the frames that it says, and in no fewer.
- Following the hints finishes a written scene after any mistakes, and the solver agrees with trying
  every film on a sample of positions.
- The order in which wagons are listed makes no difference, and they keep apart while they're drawn.
- The page's figures and sentences, and sample pixels of its wagons, ghosts, arrows, marks, wheels,
  stills and movie.
- Undo, keys, links, saving from two tabs, double clicks, and fitting a phone.

The sound runs in the tests, but nothing checks what it sounds like.

## The code

In site/src, rules/ has the game, with no vars or views. paint/ draws the town, movie/ edits and
projects the movie, studio.stet has the state, and views/ has the page's parts.

The page uses Stet's look, icons, dialogs, toasts and shortcuts. It leaves these parts:

- extra/data_table, because the chart of gaps is a group of radio buttons, in which you choose a
  column. It has no rows to sort, filter or select.
- extra/undo, because a film is already the list of its steps, and is kept in the address.
- extra/zoomable, because the whole town fits the picture, and the arrow keys choose the gap.
