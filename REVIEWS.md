# Reviews

## 2027-01-08, at cdfc164

I played the built page in Chromium, in real time and with real tabs and storage.

- Six random games of 18 days, with mistakes, calls to the sitter, scenes and reloads, agreed with a
  learner that I wrote separately: every score, win and habit, and each habit's count of examples.
- I found nothing wrong with double clicks and double taps (up to 0.3 s apart, at 360, 390 and 1280
  wide), keys in dialogs, a frozen tab, a killed browser, or Good intentions at par.
- I also tried full storage, damaged saves, a rollback, two tabs moving at once, and day 365, which
  opens in 6 seconds. I didn't try a real phone, a screen reader or another browser.

### Bugs, worst first

**1. After one failed save, a tab can stop saving for good, and its games and bests are lost.**

- **Input:** Open the second morning in tabs A and B. While storage is full, press Feed in A, which
  says "Your changes couldn't be saved on this device". Free the storage. In B, call the sitter,
  which is saved, and close B. In A, dismiss the notice and press Next, Call the sitter, Lights out,
  Start the day and Call the sitter. Reload A. (A page test shows it too, with `set_storage_full`.)
- **Right answer:** A's Next only brings it up to B's "Day 2 · Make-believe", and its later moves are
  saved. README.md says that all tabs share one game, and that "a press in a tab that's behind only
  brings it up to date". There's room by then, and without B's move A does save again.
- **What it did:** A never caught up. It played on to "Day 3 · Make-believe" with no further notice,
  and saved none of it. The reload went back to B's "Day 2 · Make-believe".
- **The rescues do the same.** Let a scene of Cat person fail to save in A, free the storage, and
  stage a scene of Early to bed in B. Dismiss A's notice, and finish Good intentions there in 8. The
  list says "8 Par", and after a reload it says "None yet", though a best should never get worse.

**2. At 320 pixels wide, the make-believe controls are cut off.** (Small.)

- **Input:** On a 320 by 700 touch screen, go to day 2's bedtime.
- **Right answer:** The controls fit their panel, as they do at 360, since the page is meant for
  phones.
- **What it did:** The last 13 to 16 pixels of Humming, Do nothing and Lights out are hidden, so that
  one reads "Do nothin". Most of each button still shows.

**3. *Try again* can leave the last attempt's scene on the stage.** (Small.)

- **Input:** In Good intentions, act out one scene and press Next. Pick Humming and Dark, and press
  *Try again*.
- **Right answer:** Scene 1 is plain "Crying", as README.md says that each scene of a rescue starts.
- **What it did:** It went back to 0 scenes used, with Humming and Dark still set.

### For the owner to decide

README.md names each of these gaps. I tried them, and each could cost a player something.

- **Should a rollback cost the game of anyone who has called the sitter?** Served 6db508b again, my
  day 6 game opened as day 1, under the notice. One press of 1 replaced it, and going forward to this
  release didn't bring it back. A tab that was merely left open on the old release did less harm: its
  moves weren't saved, and only its *Start over* replaced the game.
- **Should a player be able to get a damaged save back?** With its last two characters cut off, a day
  30 game opened as day 1 and one key replaced it. One character off the rescues' save cost every
  best. The text is kept in `game.unread` and `rescues.replaced`, but the page offers no way to it.
- **Should damage that still reads as a game get the notice?** A day 30 save with `moves` misspelled
  opened as a new game. A day 10 save that had lost its fourth move opened on day 1. Neither said so.
- **Should a tab be told when its move loses a race?** With Feed in one tab and Call the sitter in
  another at the same instant, either one was dropped without a word. A person could hardly do this.
- **Should *No hurry* outlast a crash?** After I killed the browser it was off, and the moment after
  my next move timed out and taught Argyle to do nothing. The clock was on show meanwhile.
