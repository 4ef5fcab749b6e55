# Reviews

Bugs 1 to 5 below have been fixed, and README.md has the owner's answers to the questions.

## 2027-01-08, at cdfc164

I played the built page in Chromium, in real time and with real tabs and storage.

- Six random games of 18 days, with mistakes, calls to the sitter, scenes and reloads, agreed with a
  learner that I wrote separately: every score, win and habit, and each habit's count of examples.
- I found nothing wrong with double clicks and double taps (up to 0.3 s apart, at 360, 390 and 1280
  wide), keys in dialogs, a frozen tab, a killed browser, or Good intentions at par.
- I also tried full storage, damaged saves, a rollback, two tabs moving at once, and day 365, which
  opens in 6 seconds. I didn't try a real phone, a screen reader or another browser.

### Bugs, worst first

**1. After one failed save, a tab can stop saving for good, and its games and bests are lost.**

- **Input:** Open the second morning in tabs A and B. While storage is full, press Feed in A, which
  says "Your changes couldn't be saved on this device". Free the storage. In B, call the sitter,
  which is saved, and close B. In A, dismiss the notice and press Next, Call the sitter, Lights out,
  Start the day and Call the sitter. Reload A. (A page test shows it too, with `set_storage_full`.)
- **Right answer:** A's Next only brings it up to B's "Day 2 · Make-believe", and its later moves are
  saved. README.md says that all tabs share one game, and that "a press in a tab that's behind only
  brings it up to date". There's room by then, and without B's move A does save again.
- **What it did:** A never caught up. It played on to "Day 3 · Make-believe" with no further notice,
  and saved none of it. The reload went back to B's "Day 2 · Make-believe".
- **The rescues do the same.** Let a scene of Cat person fail to save in A, free the storage, and
  stage a scene of Early to bed in B. Dismiss A's notice, and finish Good intentions there in 8. The
  list says "8 Par", and after a reload it says "None yet", though a best should never get worse.

**2. At 320 pixels wide, the make-believe controls are cut off.** (Small.)

- **Input:** On a 320 by 700 touch screen, go to day 2's bedtime.
- **Right answer:** The controls fit their panel, as they do at 360, since the page is meant for
  phones.
- **What it did:** The last 13 to 16 pixels of Humming, Do nothing and Lights out are hidden, so that
  one reads "Do nothin". Most of each button still shows.

**3. *Try again* can leave the last attempt's scene on the stage.** (Small.)

- **Input:** In Good intentions, act out one scene and press Next. Pick Humming and Dark, and press
  *Try again*.
- **Right answer:** Scene 1 is plain "Crying", as README.md says that each scene of a rescue starts.
- **What it did:** It went back to 0 scenes used, with Humming and Dark still set.

### For the owner to decide

README.md names each of these gaps. I tried them, and each could cost a player something.

- **Should a rollback cost the game of anyone who has called the sitter?** Served 6db508b again, my
  day 6 game opened as day 1, under the notice. One press of 1 replaced it, and going forward to this
  release didn't bring it back. A tab that was merely left open on the old release did less harm: its
  moves weren't saved, and only its *Start over* replaced the game.
- **Should a player be able to get a damaged save back?** With its last two characters cut off, a day
  30 game opened as day 1 and one key replaced it. One character off the rescues' save cost every
  best. The text is kept in `game.unread` and `rescues.replaced`, but the page offers no way to it.
- **Should damage that still reads as a game get the notice?** A day 30 save with `moves` misspelled
  opened as a new game. A day 10 save that had lost its fourth move opened on day 1. Neither said so.
- **Should a tab be told when its move loses a race?** With Feed in one tab and Call the sitter in
  another at the same instant, either one was dropped without a word. A person could hardly do this.
- **Should *No hurry* outlast a crash?** After I killed the browser it was off, and the moment after
  my next move timed out and taught Argyle to do nothing. The clock was on show meanwhile.

## 2027-01-08, a second look, at 25c8fd8

The code hasn't changed, so bugs 1 to 3 are still open. I played the built page in Chromium, and
looked where the review above didn't.

- About 6,000 random clicks, taps and keys, in a desktop tab and a phone tab that shared a save, gave
  no error. None of the 390 care keys that were pressed in a dialog taught anything.
- The other four rescues each finished at par, played through the memories' search and "Stage it".
  An attempt of 1,000 scenes opened in 2 seconds.
- I found nothing wrong with blocked or cleared storage, the Back button, a first-release save, a
  crash after *Start over*, two crashes running, or another tab starting over during the win.
- Nor with the number pad, Ctrl or Alt and a digit, double presses on a processor slowed six times,
  dragging or scrolling over a tree, the dialogs on a phone or tablet, dark mode or forced colors.
- A real phone, a screen reader and other browsers are still untried.

### Bugs, worst first

**4. After a crash, a key that's pressed while the page opens loses the latest play.**

- **Input:** In a new browser profile, feed Argyle, press Next and wait 7 seconds. Play on at once to
  "Day 3 · Make-believe", calling the sitter on days 2 and 3. Wait 2 seconds and kill the browser. Open
  the page again, and press 1 as soon as it's drawn.
- **Right answer:** "Day 3 · Make-believe", which is what comes back if no key is pressed. README.md
  says that the game "outlasts a crash", and that "a press in a tab that's behind only brings it up to
  date".
- **What it did:** It drew "Day 1 · Morning", took the key as that moment's care, and stayed there,
  with no notice. A reload didn't bring the lost days back.
- **How likely it is:** The older game shows for only 0.1 to 0.5 seconds, but a key that's pressed
  while the page is still loading counts too. With the processor slowed four times, a key 1 second
  into loading took day 63 back to day 61, three times out of three. At full speed, one 3 seconds in
  took day 367 back to day 365. Stet's guide says that a crash can put up to a minute of saves at risk.

**5. With large text on a phone, some make-believe controls can't be reached at all.** This is bug 2's
cut, but it isn't small, and isn't only at 320 pixels.

- **Input:** On a 390 by 800 touch screen, set the browser's font size to 24 ("Very large"), and go to
  day 2's bedtime. Or keep the usual font at 260 wide, which is that phone zoomed to 150%.
- **Right answer:** All five cares can be pressed, since the page is meant for phones and there are no
  keys there.
- **What it did:** *Do nothing* is wholly hidden, Humming is a sliver of 8 to 15 pixels, and most of
  *Lights out* is gone. A swipe doesn't bring them in. A rescue is cut off in the same way, and Never a
  dull moment can't be finished without *Do nothing*. At 195 wide (200%), *Tuck in* and *Lights out*
  are wholly hidden too, so the day can't be ended.

### For the owner to decide

- **Should one window's clock run while you read in another?** With two windows on show, I pressed
  Next in one and opened Argyle's memories in the other, which shows no clock. After 20 seconds the
  first taught Argyle to do nothing. README.md says that the clock "stops in a dialog".
- **Should a tap explain a square in the quilt's top row?** A mouse gets "Morning: The sitter cuddled
  Argyle, who was scared", but a tap or a long press shows nothing. So on a phone, a row that says
  "You and sitter" doesn't tell whose each square is. Argyle's memories do.
- **Should Enter always go on?** README.md says "Enter to go on", but it only presses what has the
  focus. After a click on the stage it did nothing, and after "Why?" was closed it opened that again.
