# Reviews

## 2027-01-09, of d33ebd5

Two small bugs were found. Ordinary play, making and renaming all held up.

To "make Hay" is as in TICKET.md: open the workshop over scene 2, move Bess's mark one square
forward, give it the title "Hay", and choose Play. Each case starts in a fresh browser.

### Bugs

**1. With full storage, removing one entry loses the saved best film of another.**

- Input: Make Hay, and finish it by gaps 4 and 4. Let the storage fill up (`set_storage_full`).
  Rename Hay to "Oats". Open the workshop over Oats, change the title to "Hay", choose Play, and
  finish it by 4 and 4. The list is Hay and Oats, each with a star. Remove Hay, which leaves Oats
  with its star, and reload.
- Right answer: one entry, with "★ 2 frames". The first scene was never removed, and its film was
  saved while there was room. README.md says that until a renaming is saved, the scene is kept under
  its old title. If the second Hay isn't finished before it's removed, the star does stay.
- What it did: the list is "Hay, Not finished". The only warnings were that the newer things
  couldn't be saved.

**2. Forward can't get past a movie or dialog that was left for another page.**

- Input: Open `?scene=1&film=43`, and choose Watch the movie. With it open, go to
  `?scene=i500&film=84` by the address bar. Press Back, reload, and press Forward three times.
- Right answer: improvisation 500, with its finished film. It's still ahead in the history, since no
  step has been added, and an improvised film is kept nowhere else.
- What it did: every press stays at scene 1, and says nothing. The reload isn't needed if the browser
  didn't keep the page in memory (`--disable-features=BackForwardCache`). Nor is it here: open How it
  works at `?scene=3`, go to the same link, press Back twice, shoot gap 5, and press Forward.

### For the owner to decide

Each of these was seen. README.md already allows the first three.

- **Should a film that's finished under a scene's old title count for it?** Make Hay, shoot gap 4,
  open scene 1, rename Hay to "Oats", reload, and press Back. The page says Hay. Gap 4 finishes it
  "in 2 frames, the fewest possible!", but the list has only "Oats, Not finished", and nothing says
  why. The same happens in a tab that had Hay open while another renamed it. Of all that's on this
  page, a player is likeliest to meet this.
- **Should tabs take turns to rename?** With starred copies of one puzzle called Hay and Oats, two
  tabs gave each the other's title at the same moment. In four tries of five, both were then "Not
  finished", which breaks "only Remove loses a best film". At 20 ms apart the film was kept.
- **May an interrupted renaming list both titles?** It doesn't take a crash. A reload 15 ms after
  Enter left "Hay, ★ 2 frames" and "Oats, Not finished". Nothing was lost.
- **May a removed scene come back when the storage is full?** Rename Hay to "Oats", Play another
  scene, remove Oats and reload. Hay is listed again. The page only said that something couldn't be
  saved.
- **Should a full title refuse more typing?** Typing at the start of a 40-character title pushes its
  last characters off the end, without a word. Spaces at the start count toward the 40, though
  they're then dropped.

### What else was tried

All of it was on the released page in Chromium. Phones and full storage were simulated.

- 80 random homemade scenes on the five maps agreed with a separate model of the rules, in their par,
  their number of ways and a film that finishes them.
- Titles of 40 emoji or W's, markup, a tab, wide spaces, and invisible or right-to-left characters.
- Rename with Enter three times, a double click, and Escape or Back straight afterward, also on a
  slowed processor. The browser's own Back still worked after a renaming.
- Renaming in a page that came back from the browser's memory, after a film was finished elsewhere.
  Restarting the browser with the saved text cut short.
- Shortcuts behind dialogs, the workshop's controls across maps, scene 12's badges, the sound's
  switch, and 990 random steps, which raised no error.
- Lists of par-4 scenes with four wagons. Opening Scenes, or a renaming, took about 0.15 s with 20,
  1 s with 100 and 3 s with 300.

### What's called proved

Each of these slips, made in a scratch copy, still passed `stet prove`. The tests weren't run on them.
README.md now says less in those four places.

- An address with a scene number that doesn't exist opens scene 1, and plays its gaps there.
- No saved code is recognized as a scene, so the Homemade list is always empty.
- Remove deletes the old files of a renaming that hasn't been saved.
- The shortest roll lasts a quarter of a second.
