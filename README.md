# Your Pet's Pet

Look after a sock called Argyle, who grows a decision tree from everything that you do. Then Argyle
adopts Bobbin and raises it by that tree, accidents and all. Bobbin adopts Tuft, and Tuft adopts
Lint. You win when the three tiny caregivers get through a day without a mistake. Your own care
doesn't count toward that.

    stet run --watch    # serves it at http://127.0.0.1:8080
    stet prove          # proves the claims
    stet test           # runs the tests, some of them in Chromium
    stet test --scripts # also runs test/, which tries large text and a crash in Chromium
    stet release        # writes the site to site/dist

It's written in Stet, whose pages are experimental, and has only been tried in Chromium.

## How to play

- **A day has six moments.** In each, feed Argyle, cuddle it, play, tuck it in or do nothing (keys 1
  to 5). Enter presses whatever has the focus, which is *Next* after you've given care.
- Waiting 20 seconds is doing nothing too, unless *No hurry* is on. That clock stops in a dialog, in a
  rescue, in a hidden tab or over a damaged save, and doesn't start until you've made a move. Only a
  dialog in the clock's own window stops it.
- **From day 2, "Call the sitter"** whenever Argyle is waiting for your care. This sitter has no bad
  habit, and gives the right care in that moment and the rest of the day's. You go straight to
  make-believe, by way of the win's message if the day wins. The scenes, *Lights out* and tomorrow
  are still yours. The button has no key, doesn't ask first, and isn't offered in a rescue.
- The sitter's moments are named as the sitter's in Argyle's memories, "Why?" and the quilt, and the
  win's message counts them apart from your own examples. A tap doesn't explain the quilt's top row.
  Argyle's memories do.
- **Ask "Why?"** of any choice, or pick a habit in a sock's tree, to follow it back to you or the
  sitter.
- A tree's frame is at least 300 pixels high, and shows the whole tree until you zoom in. When
  the keyboard reaches a habit that's out of the frame or under the zoom buttons, the tree moves to
  show it, at the same zoom.
- **From the second night, play make-believe.** Stage up to three scenes with Argyle, and each sock
  acts them out with the next. That's the quick way to reach a bad habit further down the family.
- **"Stage it"** is beside each example in a sock's memories and in "Why?", whenever you can set a
  scene. It closes the dialogs and sets that example's situation. You still choose the care.
- A new example replaces older ones from exactly the same situation. A moment that times out is an
  example like any other, so it does that too.
- Where two explanations fit equally well, a sock blames the cat. The cat never matters.
- On a phone, or any window with room for just one column, the trees come straight after the stage's
  controls.
- The stage's controls show whole from 195 pixels wide, and at 390 with the browser's font size at 24,
  and the page never scrolls sideways. Below 360, or its equal in large text, rows of buttons wrap.
  The socks' tabs and the list of rescues may scroll within themselves.

The days are the same in every game, so you can race a friend. It can be won on day 5. The game is
saved in your browser.

These must always hold when you call the sitter:

- The socks end the day with the habits and scores, and the win, that the right care in each
  remaining moment would give them.
- The moments that you've already played stay as they were.

These must always hold too:

- On a phone, you can see and press every control that you need to play.
- Apart from the limits under "Saving", you're told whenever your play can't be saved or read back.
- Every undamaged save, from any release, gives the same family and bests.

### Rescues

*Rescues*, in the masthead and on the win's message, lists five families that a sitter has muddled.
The sitter raised each through the usual days, gave the right care except for one habit, and never
played make-believe. Par is the fewest scenes that can put a family right.

- You take over at the last day's bedtime, with as many scenes as you like. There's no clock, no
  *Lights out* and no suggested scene, so each scene starts as plain "Crying".
- It's done with the first scene after which Argyle, Bobbin and Tuft each get all 64 situations
  right. Lint doesn't count. Once that scene has played out you're told the sitter's habit, and the
  family takes no more scenes.
- Every scene counts, even a wrong or repeated one. Your best is the fewest that you've finished in,
  and the list marks one that makes par.
- *Try again* puts the family back as the sitter left it, and the scene to plain "Crying", without
  asking. It keeps your best. *Back to my socks* leaves at any time. *Start over* and *No hurry* aren't
  offered in a rescue.

These must always hold:

- Nothing that you do in a rescue changes your own game or another rescue, and nothing in your own
  game changes a rescue.
- A best is a number of scenes in which you really got all three to 64, and never gets worse.
- A rescued family learns by the same rules as yours, and every choice leads back to whoever really
  set the example. The sitter's care is the sitter's wherever it's named or drawn.

## Its rules, and what's proved

These rules are proved of every move in your own game, however long it goes on. What the page draws,
and what the browser keeps, are only tested: see "Where the proofs stop".

| Rule | What's proved |
|-|-|
| Every choice can be traced to examples that the caregiver received | A choice's reasons are all the answers on its way down the caregiver's tree, and they're true of its situation. The choice cites just those of the caregiver's examples that fit the reasons and hadn't been replaced, once each. There's at least one, and all show the care that was chosen. So no sock gets a kind of care that neither you nor the sitter gave. |
| Doing nothing is an example too | Each round adds exactly one memory to every sock, whatever was done. It has that day, that hour and the sock's own situation at that hour, and Argyle's has the care that you chose, unless the sitter took that moment. |
| Each sock learns only from the one directly above it | An adopted sock starts with no memories. Each that it gains is what the sock above it chose, by a tree grown from all of that sock's memories and nothing else. |
| Identical histories give identical habits | Two socks with the same examples in the same order have the same tree, and make the same choices for the same reasons, whoever gave those examples and whenever. |
| Nothing is forgotten or made up | No move removes a sock, or removes or changes a memory. Going on and sleeping add no memories, and a move at the wrong time changes nothing. |
| A sock can be corrected | In a situation that it has been in, it does what was last done for it there. |
| Make-believe reaches every generation | Every sock remembers a scene once, with the situation and the care that you gave it, and as make-believe. |
| The sitter gives the right care for the rest of the day | A call counts just when Argyle is waiting, from day 2. Each sock gains one memory for that hour and each later one, in its own situation at that hour. Argyle's are of the right care, and each caregiver goes by all that it had received by then. It's then the win or bedtime, on the same day and with no scene used up. |
| The moments that you played stay yours | A call changes no earlier memory. One of Argyle's memories counts as the sitter's just when a call added it, and no move changes whose it is. |
| The win is earned | It comes at the end of the first day on which none of the three caregivers made a mistake, whether you or the sitter ended it, and is never taken back. A day has six hours, each played once. A score counts those in which the care was right, and leaves out make-believe. |

Of the rescues, it's proved that:

- Each memory of a younger sock is what the sock above it chose, by the same learner as in your game,
  and cites its examples in the same way.
- Every sock has the examples that it was left with, and then each scene, once and in order. Argyle's
  memories count as the sitter's just when they came before your scenes.
- A rescue is done just when Argyle, Bobbin and Tuft would each give the right care in every
  situation. Until then every scene counts, and after that none changes anything.
- A best is the number of some saved scenes that do get all three to 64. Those scenes are checked
  whenever a best is shown, and if they don't finish the rescue there's no best.
- Adding a scene or *Try again* to the save changes no other rescue, and never makes a best worse.
  Finishing makes the best the fewer of the old one and this attempt, and nothing else changes it.
  Either is added just when the save has the scenes that the tab had seen.
- No move is saved to your own game while that tab has a rescue open.

It's also proved that:

- One sock is adopted each morning until there are four, and what a sock needs never depends on the
  cat.
- From an example that a choice cites, "Why?" follows only cited examples, all the way back to you or
  the sitter.
- When a tree is laid out for drawing, each habit is the one that the sock uses wherever the answers
  above it are true, and those answers are its reasons. Every situation leads to one.
- Each night from the second has three scenes, and only acting one out uses it up.
- While a round plays out, only the newest memories of the youngest socks are held back.
- Loading your game plays each saved move once, in order, and only at a point where it could be made.
  Otherwise it refuses the save, and leaves the game as it was. Catching up with that game in another
  tab plays just the new moves.
- A move is added to the save just when the save has the moves that the tab had seen, and adding one
  never removes another.
- Only five things write to storage: a move, *No hurry*, a rescue, what a tab has open and *Start
  over*. *Start over* waits for a yes.
- Neither the game nor the rescues are written until the page has waited for what a crash took. That
  the wait is long enough is only tested.
- The rules never crash on a move in your own game, unless they run out of stack or of numbers for
  the days.

### Where the proofs stop

**It isn't proved that a move, a scene or a best is still there after a reload.** The proofs about
saves cover a tab's own copy of the save. That this copy is up to date, and that the browser keeps it,
are only tested.

Growing a tree is proved to finish. It's only tested that picking a day's moods does, and that a
sitter gets through its days. Drawing the page or playing a rescue could still crash. Two things are
checked on every call instead of proved: that "Why?" begins with a trail of a possible length, and
that a sock has a memory when the page asks what it would do. The proofs of what writes to storage,
and when, rest on Stet's experimental model of pages.

No proof says what the page draws, or which values it passes to the rules. So these are only tested:

- That the stage shows the situation that gets recorded, and a scene's controls set what they say.
- Everything else that's drawn or written, including the trees, the traces, the scores, the words
  for each reason, and that the care label gives the rules that the scores follow.
- That each of a tree's questions looks at the thing that it names, and which one is asked first.
  That choice is compared with a plain learner.
- The days' events, and that a family can still win after four bad days.
- The 20-second clock and the keys.
- When and where "Call the sitter" is drawn, and what a double click does. Tests also compare a
  day that the sitter ends with one that's ended by hand, memory for memory.
- That each move, scene and *Try again* is saved by the proved rules above.
- That catching up with another tab gives the same game or rescue as a reload.
- That an old save still gives the same family.
- Which saves count as damaged, and that no real one does. Tests damage each name in turn, and compare
  the verdict on changed moves and scenes with playing them.
- That a damaged save gets its notice, and that only your own move or *Start over* replaces it.
- That a failed save gets its notice, and that the tab then catches up with other tabs and saves again.
- That each control shows whole, at 16 sizes on 16 screens, and that each new scene starts afresh.
- That the habit which the keyboard has reached is in view.
- That *No hurry* lasts, and that only a moment which timed out is said to have passed.
- Each sitter's habit and days, the scores that a rescue shows, and that par is the fewest. A test
  tries every shorter set of scenes that corrects the misleading memories.
- That your own game's moves and *Start over* leave the rescues alone, and that a rescue offers no
  *Start over*.
- That the sitter is named and drawn for the memories that count as the sitter's.
- What each tab has open, the notice for damaged rescues, "Stage it" and the order on a phone.

## Saving

- All of a browser's tabs share one game. A press in a tab that's behind only brings it up to date.
- A browser can't lock its storage. If two tabs move before it has passed on either one's save, the
  later save wins, and both tabs then show that game.
- Each move or scene that can't be saved brings up a notice, which stays until it's dismissed or a
  later one is saved. The tab keeps that play, and saves it with its next move. But if another tab
  saves first, it catches up like any tab that's behind, and what it failed to save is lost.
- The game is kept in Stet's `:unsent` area, so that it outlasts a crash. The tests can only imitate
  one.
- What a crash took comes back a moment after the page opens. Until then a move, a scene, *Try again*
  and *Start over* are ignored. If the browser takes over 0.8 seconds they count, but as ones that
  couldn't be saved.
- *No hurry* is remembered between visits, and shared by tabs.
- A save from the first release is read until the next move, and is then left as it was. That's the
  game that a rollback would show.
- A call to the sitter is saved as one move. A release from before that button can't read such a
  save, so after a rollback, or in a tab that's still on that release, it counts as damaged.
- A save is damaged if it has a name that no release writes, lacks one that every release writes, or
  has a move that couldn't have been made at that point.
- If the game's save is damaged, every tab that shows the game says so above the stage, until
  your own move or *Start over* has replaced it. The first release's save counts only while there's
  no newer one.
- Under that notice is the game that the tab already had open, or else the first release's, or else a
  new one. In a tab that hadn't heard of the damage, the first move only brings up the notice.
- A damaged save is never repaired. When it's replaced, its text is copied to the key `game.unread`,
  and the first release's stays where it is. Until there's room for that copy, nothing is saved over
  it.

The rescues have a save of their own, so damage to one kind never costs you the other, and *Start
over* washes only your own game.

- Tabs share each rescue's scenes and best as they share the game. A scene or *Try again* in a tab
  that's behind on that rescue only brings it up to date. Each tab presses *Next* for itself.
- Each tab has its own rescue, list or game open, and a reload returns to that.
- The saved rescues are also damaged if one has a scene after the one that finished it, or if a best
  doesn't finish its rescue, or is missing or worse beside a finished attempt.
- If the saved rescues are damaged, they start afresh in every tab, even one that had them open.
  The bests go too. The list and each rescue say so until a scene or *Try again* replaces the save,
  whose text is then copied to `rescues.replaced`. In a tab that hadn't heard, the first press only
  brings up the notice.

### Accepted limits

- A very long game is slow to load, since each round learns from the whole history. It takes under a
  second on day 60, and 8 seconds on day 365.
- So is a very long attempt at a rescue, which takes under a second to open at 100 scenes, and 7
  seconds at 1,000. Checking the saved rescues adds about 0.1 seconds to each visit, and up to half a
  second at 1,000 scenes.
- Damage that leaves a possible game or rescue can't be told, so that opens with no notice. One care
  may have turned into another, say, or the last moves may be missing.
- A crash may undo a recent change to *No hurry*.

## The code

In site/src, `rules/` has no vars or views. Start with `learning.stet`, `family.stet` and
`game.stet`, and for the rescues `sitter.stet`, `attempt.stet` and `logbook.stet`. `session.stet` holds
your game, `rescuing.stet` the open rescue, and `showing.stet` whichever family is on show.
`saves.stet` reads and writes both saves. `views/` has the panels and `art/` has the drawings.

A save is just the list of your moves, and is replayed on loading. So a change to the days or to the
learning changes the games that people have saved. To catch that, `session.tests` loads a fixed save
of 60 days from `golden/`, and checks every memory of every sock, with its reasons and sources. The
rescues are saved as their scenes in the same way, so such a change would alter them and their pars.

The page uses Stet's look, icons, dialogs, tabs, tooltips, shortcuts, data table, tree view and
zoomable. These were left where they might have fitted:

- The decision tree is SVG and not a tree view, so that its whole shape and a lit path show at once.
- The quilt isn't a data table, since it's a fixed picture with nothing to sort, search or page. Nor
  are the three bars that take its place in a rescue.
- The notice of a failed save isn't a toast, since it has to be an alert, and to go once a save works.
  A toast can only be taken down if it has a second button beside its Dismiss.
- The game and the rescues aren't in a `storage.slot`, since one that has failed to save stops hearing
  other tabs.
