# Reviews

Bugs 1 to 4, and the phone on its side, have since been fixed. README.md gives the other findings as
limits.

## 2027-01-09, of d33ebd5

Two small bugs were found. Ordinary play, making and renaming all held up.

To "make Hay" is as in TICKET.md: open the workshop over scene 2, move Bess's mark one square
forward, give it the title "Hay", and choose Play. Each case starts in a fresh browser.

### Bugs

**1. With full storage, removing one entry loses the saved best film of another.**

- Input: Make Hay, and finish it by gaps 4 and 4. Let the storage fill up (`set_storage_full`).
  Rename Hay to "Oats". Open the workshop over Oats, change the title to "Hay", choose Play, and
  finish it by 4 and 4. The list is Hay and Oats, each with a star. Remove Hay, which leaves Oats
  with its star, and reload.
- Right answer: one entry, with "★ 2 frames". The first scene was never removed, and its film was
  saved while there was room. README.md says that until a renaming is saved, the scene is kept under
  its old title. If the second Hay isn't finished before it's removed, the star does stay.
- What it did: the list is "Hay, Not finished". The only warnings were that the newer things
  couldn't be saved.

**2. Forward can't get past a movie or dialog that was left for another page.**

- Input: Open `?scene=1&film=43`, and choose Watch the movie. With it open, go to
  `?scene=i500&film=84` by the address bar. Press Back, reload, and press Forward three times.
- Right answer: improvisation 500, with its finished film. It's still ahead in the history, since no
  step has been added, and an improvised film is kept nowhere else.
- What it did: every press stays at scene 1, and says nothing. The reload isn't needed if the browser
  didn't keep the page in memory (`--disable-features=BackForwardCache`). Nor is it here: open How it
  works at `?scene=3`, go to the same link, press Back twice, shoot gap 5, and press Forward.

### For the owner to decide

Each of these was seen. README.md already allows the first three.

- **Should a film that's finished under a scene's old title count for it?** Make Hay, shoot gap 4,
  open scene 1, rename Hay to "Oats", reload, and press Back. The page says Hay. Gap 4 finishes it
  "in 2 frames, the fewest possible!", but the list has only "Oats, Not finished", and nothing says
  why. The same happens in a tab that had Hay open while another renamed it. Of all that's on this
  page, a player is likeliest to meet this.
- **Should tabs take turns to rename?** With starred copies of one puzzle called Hay and Oats, two
  tabs gave each the other's title at the same moment. In four tries of five, both were then "Not
  finished", which breaks "only Remove loses a best film". At 20 ms apart the film was kept.
- **May an interrupted renaming list both titles?** It doesn't take a crash. A reload 15 ms after
  Enter left "Hay, ★ 2 frames" and "Oats, Not finished". Nothing was lost.
- **May a removed scene come back when the storage is full?** Rename Hay to "Oats", Play another
  scene, remove Oats and reload. Hay is listed again. The page only said that something couldn't be
  saved.
- **Should a full title refuse more typing?** Typing at the start of a 40-character title pushes its
  last characters off the end, without a word. Spaces at the start count toward the 40, though
  they're then dropped.

### What else was tried

All of it was on the released page in Chromium. Phones and full storage were simulated.

- 80 random homemade scenes on the five maps agreed with a separate model of the rules, in their par,
  their number of ways and a film that finishes them.
- Titles of 40 emoji or W's, markup, a tab, wide spaces, and invisible or right-to-left characters.
- Rename with Enter three times, a double click, and Escape or Back straight afterward, also on a
  slowed processor. The browser's own Back still worked after a renaming.
- Renaming in a page that came back from the browser's memory, after a film was finished elsewhere.
  Restarting the browser with the saved text cut short.
- Shortcuts behind dialogs, the workshop's controls across maps, scene 12's badges, the sound's
  switch, and 990 random steps, which raised no error.
- Lists of par-4 scenes with four wagons. Opening Scenes, or a renaming, took about 0.15 s with 20,
  1 s with 100 and 3 s with 300.

### What's called proved

Each of these slips, made in a scratch copy, still passed `stet prove`. The tests weren't run on them.
README.md now says less in those four places.

- An address with a scene number that doesn't exist opens scene 1, and plays its gaps there.
- No saved code is recognized as a scene, so the Homemade list is always empty.
- Remove deletes the old files of a renaming that hasn't been saved.
- The shortest roll lasts a quarter of a second.

## 2027-01-09, of ea2091b

This one looked where the review above didn't: play itself, the keyboard, the movie, and unusual
screens and browser settings. Three small bugs were found, and none loses anything. The code hasn't
changed, so the two bugs above are still open. Each case starts in a fresh browser.

### Bugs

**3. In high contrast, the workshop shows 10 or 12 spokes as "1".**

- Input: Turn on forced colors, as Windows' contrast themes do (`forced-colors: active`), in a window
  of 1280 by 800. Open `?scene=12`, choose gap 5, and open the workshop. Look at Ada, and then Dot.
- Right answer: Spokes reads 10 for Ada and 12 for Dot, whose Speed reads 4, as in the usual colors.
  The workshop gives these numbers nowhere else.
- What it did: Spokes reads "1" for both, and half of the 4 is cut off. Also, nothing in the chart of
  gaps marks gap 5 as the chosen one. Only the Shoot button says so.

**4. The town and the film strip go blank when the browser's graphics restart.**

- Input: With accelerated canvases, open `?scene=12&film=15`, and restart the graphics process, as a
  driver's reset would. Here that was `Browser.crashGpuProcess` in the DevTools protocol, with
  `--use-gl=angle --use-angle=swiftshader --enable-unsafe-swiftshader --ignore-gpu-blocklist
  --enable-gpu-rasterization`.
- Right answer: the pictures come back once the browser has restored the canvases, as the wheels'
  close-ups do.
- What it did: five seconds later the town and all three stills were empty, and nothing said why.
  Choosing another gap brought back the town, but not the stills.

**5. A link can open a dialog, and not the one that it was copied from.**

- Input: Open `?scene=1&film=43`, choose Watch the movie, and copy the address bar, which ends in
  `#dialog`. Close the movie. Open How it works, and close it. Go to the copied address in that tab.
- Right answer: the finished film, with nothing over it. README.md says "a link never opens one".
- What it did: How it works opened.

### For the owner to decide

Each of these was seen. README.md already allows the last two.

- **Should the town fit a phone on its side?** At 844 by 390 the picture is 518 pixels tall, so it's
  never seen whole. At `?scene=12&film=158`, with Shoot scrolled just into view, only its bottom
  quarter shows, so the player misses the ghosts and the roll. The movie is also off center there, by
  34 pixels, and by 97 at 844 by 320.
- **Should watching an older film drop a better one?** Open `?scene=i1&film=321`, Retake, and finish
  it by gaps 1 and 5, "the fewest possible". Press Back, and choose Watch the movie. The two-frame
  film has gone from the history without a word, and an improvised film is kept nowhere else.
- **Should a reload ask before it drops a draft?** Change the title and add a wagon in the workshop,
  and reload. Both are gone, with no warning. A draft that isn't playable yet can't be played or
  copied, so there's no way to keep it.

### What else was tried

All of it was on the released page in Chromium. Phones and high contrast were simulated.

- 120 random four-wagon scenes, half of them with all four on one street, agreed with a separate
  model partway through a film: each gap's turns, flags and sentences, and the hint.
- Hints finished all twelve scenes at par, and Watch all my scenes then played to its end. Scene 12's
  hint for a spent film took 0.3 s on a processor slowed six times.
- All 999 improvisations opened, each in under 0.1 s. rules/links.tests also passes as JavaScript.
- A tap on every square of every street in the workshop, at three sizes of screen.
- Double clicks and double taps on buttons that open or close something. That includes a Remove that
  lies just under its own question's Remove, which still asked.
- Enter held down, a key pressed straight after Escape, a slider dragged out of its dialog, and
  closing and renaming with more steps than the browser's history keeps.
- Storage that's blocked by the browser's setting, really out of quota, or cleared while the page is
  open. The player was told of what couldn't be saved, and saving worked after the clearing.
- The sound's switch and best films, in a frozen tab and in a page that Back restored from memory.
- Titles typed by an input method at the limit, or with a byte order mark, a NUL or half an emoji.
  Text at 150%, and a system in light mode.
