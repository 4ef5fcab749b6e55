# Your Pet's Pet

This page is a game about the habits that we pass on without meaning to. You look after a sock
called Argyle, who grows a decision tree from everything that you do. Then Argyle adopts Bobbin and
raises it by that tree, accidents and all. Bobbin adopts Tuft, and Tuft adopts Lint.

You win when Argyle, Bobbin and Tuft get through a day without a mistake. Your own care doesn't
count toward that. The days are the same in every game, so you can race a friend.

## Run it

You need Stet, and Node 22.15 or later. Run this, and open http://127.0.0.1:8080.

    stet run --watch

Stet's pages are experimental, and this one has only been tried in Chromium.

## A first game

1. Turn on *No hurry*, so that Argyle waits while you read.
2. Argyle is crying, with a rumbling tummy. Press *Feed*, and then *Next*.
3. Finish the day with *Play*, *Cuddle*, *Do nothing*, *Feed* and *Tuck in*, pressing *Next* after
   each. The page says "Argyle has adopted Bobbin!"
4. Press *Start the day* and *Feed*, and watch. You've made no mistake, and yet "Argyle fed Bobbin,
   who was lonely and wanted a cuddle."
5. Press *Why?* Argyle's habit is "Cat: feed." The cat happened to be there at every meal.
6. Close that, press *Next*, and press *Call the sitter* to skip to bedtime. The scene "Crying, cat"
   is ready to act out.
7. Press *Cuddle*. This time "Argyle cuddled Bobbin, who was lonely." Press *Next*.
8. Act out the other scenes under "Muddled today", with the care that the care label gives, and
   press *Lights out*. Call the sitter and do the same each day, and you win on day 5.

## How to play

### The day

A day has six moments. In each, you feed Argyle, cuddle it, play, tuck it in or do nothing, by the
buttons or the keys 1 to 5. Whatever you do becomes an example, which replaces any older one from
exactly the same situation. Where two explanations fit its examples equally well, a sock blames the
cat.

After 20 seconds the page says "The moment passed.", which counts as doing nothing, unless *No
hurry* is on. The clock doesn't start until you've made a move. It stops in a hidden tab, in a
rescue, over a damaged save, and while a dialog is open in its own window.

### Correcting a bad habit

Ask *Why?* of any choice, or pick a habit in a sock's tree, to follow it back to the examples that
it came from.

From the second night, you can play make-believe. You stage up to three scenes with Argyle, and each
sock acts them out with the next. That's the quick way to reach a habit further down the family.
Each scene starts from the first under "Muddled today", until you change it.

Whenever you can set a scene, *Stage it* is beside each example in *Why?* and in a sock's memories.
It closes the dialogs and sets that example's situation, and leaves you to choose the care.

### Calling the sitter

From day 2, you can *Call the sitter* whenever Argyle is waiting for your care. This sitter gives
the right care for the rest of the day, and you go straight to make-believe, by way of the win's
message if the day wins. The button has no key, and doesn't ask first.

### Rescues

*Rescues*, at the top of the page and on the win's message, lists five families that another sitter
has muddled. That one raised each through the usual days, gave the right care except for one habit,
and never played make-believe. Par is the fewest scenes that can put a family right.

- You take over at the last day's bedtime, with as many scenes as you like. None is suggested, so
  each starts as plain "Crying".
- The rescue is done with the first scene after which Argyle, Bobbin and Tuft each get all 64
  situations right. Once that has played out, you're told the sitter's habit, and the family takes
  no more scenes.
- Every scene counts, even a wrong or repeated one. Your best is the fewest that you've finished in,
  and the list marks one that makes par.
- *Try again* puts the family and the scene back as they began, without asking, and keeps your best.
  *Back to my socks* leaves at any time.
- A rescue has no *Lights out*, *Call the sitter*, *No hurry* or *Start over*.

### Keyboards and small screens

- Enter presses whatever has the focus, which is *Next* after you've given care.
- A tree's frame is at least 300 pixels high, and shows the whole tree until you zoom in. When the
  keyboard reaches a habit that's out of the frame or under the zoom buttons, the tree moves to show
  it, at the same zoom.
- In a window with room for just one column, the trees come straight after the stage's controls.
- Below 360 pixels wide, or its equal in large text, rows of buttons wrap. The page never scrolls
  sideways, though the socks' tabs and the list of rescues may scroll within themselves.

## Saving

Your browser keeps two saves, one for your game and one for the rescues, in Stet's `:unsent` area,
which outlasts a crash. *Start over* washes only your game. *No hurry* is remembered too.

**Tabs** share both saves and *No hurry*. A move, a scene or *Try again* in a tab that's behind on
that game or rescue only brings it up to date. Each tab has its own game, rescue or list open, and a
reload returns to that. In a rescue, each tab presses *Next* for itself.

**Each move or scene that can't be saved** brings up a notice, which stays until it's dismissed or
that save is written. The tab keeps that play, and saves it with its next move. But if another tab
saves first, this one catches up, and what it failed to save is lost.

**What a crash took** comes back a moment after the page opens. Until then a move, a scene, *Try
again* and *Start over* are ignored. If the browser takes over 0.8 seconds they count, but as ones
that couldn't be saved.

**A game from the first release** is read only while there's no newer save, and is never changed.
It's the game that a rollback to that release would show.

**A save is damaged** if it has a name that no release writes, lacks one that every release writes,
or has a move that couldn't have been made at that point. For the rescues, that includes a scene
after the one that finished, and a best that doesn't finish its rescue, or is missing or worse
beside a finished attempt. Damage to one save never costs you the other.

- A damaged game has a notice above the stage. Under it is the game that the tab already had open,
  or else the first release's, or else a new one. Your own move or *Start over* replaces the save.
- Damaged rescues start afresh and lose their bests, even in a tab that had them open. The list and
  each rescue have a notice. A scene or *Try again* replaces the save.
- The notice stays in every tab until then. In a tab that hadn't heard of the damage, the first
  move, scene or *Try again* only brings it up.
- A damaged save is never repaired. It isn't replaced until its text has been copied to the key
  `game.unread` or `rescues.replaced`.

## Accepted limits

- A very long game is slow to load, since each round learns from the whole history. It takes under a
  second on day 60, and 8 seconds on day 365.
- A long attempt at a rescue takes under a second to open at 100 scenes, and 7 seconds at 1,000.
  Checking the saved rescues adds about 0.1 seconds to each visit, or half a second at 1,000 scenes.
- A browser can't lock its storage. If two tabs move before it has passed on either one's save, the
  later save wins, and both tabs then show that.
- Damage that leaves a possible game or rescue opens with no notice. One care may have turned into
  another, say, or the last moves may be missing.
- A release from before *Call the sitter* can't read a save that has such a move. So after a
  rollback, or in a tab that's still on that release, the save counts as damaged.
- A crash may undo a recent change to *No hurry*.
- A tap doesn't explain a square in the quilt's top row. Argyle's memories do.

## What is proved, and what is only tested

A proof covers every game, however long it goes on, and a test covers the cases that it tries.

### The rules that must always hold

What follows each rule is proved, except where it says that it's tested. A rescue's family learns in
the same way as yours, so the rules about learning cover both.

1. **Every choice can be traced to examples that the caregiver received.** Its reasons are all the
   answers on its way down the caregiver's tree, and are true of its situation. It cites just the
   examples that fit those reasons and hadn't been replaced, once each. There's at least one, and
   all show the care that was chosen. From any of them, *Why?* follows only cited examples, all the
   way back to Argyle. So no sock gets a kind of care that neither you nor a sitter gave.
2. **Doing nothing is an example too.** Whatever you choose, each round adds exactly one memory to
   every sock, of that day and hour and of its own situation then. Argyle's has the care that you
   chose.
3. **Each sock learns only from the one directly above it.** An adopted sock starts with no
   memories. Each that it gains is what the sock above chose, by a tree grown from all of that
   sock's memories and nothing else.
4. **Identical histories give identical habits.** Two socks with the same examples in the same order
   have the same tree, and make the same choices for the same reasons, whoever gave those examples.
5. **Nothing is forgotten or made up.** No move, not even calling the sitter, removes a sock, or
   removes or changes a memory. Going on and sleeping add no memories, and a move at the wrong time
   changes nothing.
6. **A sock can be corrected.** In a situation that it has been in, it does what was last done for
   it there.
7. **Make-believe reaches every generation.** Every sock remembers each scene once and in order,
   just as you staged it and as make-believe. Nothing else uses up one of a night's three.
8. **Calling the sitter ends the day as the right care would have.** A call counts just when
   "Calling the sitter" says, and ends where that says. Each sock gains one memory for each hour
   that was left. Argyle's are of the right care, and each caregiver goes by all that it had
   received by then. Tests also compare that day with one that's ended by hand.
9. **Care is credited to whoever really gave it.** One of Argyle's memories is the sitter's just
   when a call added it, or in a rescue, when it came before your scenes. It's tested that the page
   then names or draws the sitter in the memories, in *Why?* and in the quilt, and that the win's
   message counts those examples apart from yours.
10. **The win is earned.** It comes at the end of the first day on which none of the three
    caregivers made a mistake, whoever ended that day, and is never taken back. A day has six hours,
    each played once. A score counts those in which the care was right, and leaves out make-believe.
11. **A best is a number of scenes that really finished a rescue, and never gets worse.** Scenes
    count, and finish a rescue, just as "Rescues" says. Finishing makes the best the fewer of the
    old one and this attempt, and nothing else in play changes it. Its scenes are checked whenever
    it's shown.
12. **Your game and the five rescues never change one another.** No move is saved to your game while
    that tab has a rescue open, and saving one rescue changes no other. It's only tested that your
    game's moves and *Start over* leave the rescues alone.
13. **Every undamaged save, from any release, gives the same family and bests.** Loading your game
    plays each move once, in order, and only where it could be made. Otherwise it refuses the save,
    and leaves the game as it was. The rest is only tested, with a fixed save of 60 days among
    others.
14. **You're told whenever your play can't be saved or read back,** apart from the accepted limits.
    This is only tested.
15. **On a phone, you can see and press every control that you need to play,** from 195 pixels wide,
    and at 390 with a font size of 24. This is only tested, on 16 screens at 16 sizes.

### Also proved

- One sock is adopted each morning until there are four, and what a sock needs never depends on the
  cat.
- When a tree is laid out for drawing, each habit is the one that the sock uses wherever the answers
  above it are true, and those answers are its reasons. Every situation leads to one.
- While a round plays out, only the newest memories of the youngest socks are held back.
- A move, a scene or *Try again* is added to a tab's copy of the save just when that has what the
  player had seen. Adding a move never removes another, and catching up with a game that has gone on
  plays just its new moves.
- Only a move, a rescue, *Start over*, *No hurry* and what a tab has open write to storage. *Start
  over* waits for a yes, and neither save is written until the page has waited for what a crash
  took. These proofs rest on Stet's experimental model of pages.
- Growing a tree always finishes. The rules never crash on a move in your own game, unless they run
  out of stack or of numbers for the days.

### Only tested

**It isn't proved that a move, a scene or a best is still there after a reload.** The proofs stop at
a tab's own copy of the save. Nor does any say what the page draws, or which values it passes to the
rules. So these are only tested:

- The rest of "Saving" is tested, including which saves count as damaged, and that catching up with
  another tab gives the same as a reload. The tests can only imitate a crash.
- Tests read back the stage, the trees, the traces, the scores, the care label and the words for
  each reason. They check that the situation on show is the one that gets recorded.
- They try the buttons, the keys, double clicks, the clock, the layout and the first game above.
- A plain learner checks what each of a tree's questions looks at, and which is asked first.
- Tests check the days' events, that a family can still win after four bad days, and each rescue's
  habit and scores. For par, they try every shorter set of scenes that corrects the misleading
  memories.

It isn't proved that picking a day's moods ends, or that a rescue's sitter gets through its days,
and drawing the page or playing a rescue could still crash. Two things are checked on every call
instead of proved: that *Why?* begins with a trail of a possible length, and that a sock has a
memory when the page asks what it would do.

## The code

    stet prove          # proves the claims
    stet test           # runs the tests, some of them in Chromium
    stet test --scripts # also runs test/, which tries large text and a crash
    stet release        # writes the site to site/dist

The program is in site/src, and each test is beside the code that it's about.

- `rules/` has no vars or views. Start with `learning.stet`, `family.stet` and `game.stet`, and for
  the rescues `rescues.stet`, `attempt.stet` and `logbook.stet`.
- `session.stet` holds your game and `rescuing.stet` the open rescue. `showing.stet` picks the one
  that's on show.
- `saving/` keeps both saves. Start with `tab_copy.stet`.
- `app.stet` lays out the panels in `views/`, and `art/` has the drawings.
- `test_helpers/` has no tests, just the steps and the data that they share.

A save is just your moves or scenes, which are played again on loading. So a change to the days or
to the learning would change people's families and the rescues' pars. `saving/golden.tests` is there
to catch that.

The page uses Stet's look, icons, dialogs, tabs, tooltips, shortcuts, data table, tree view and
zoomable. These parts were left where they might have fitted:

- The decision tree is SVG and not a tree view, so that its whole shape and a lit path show at once.
- The quilt and a rescue's three bars aren't data tables, since they have nothing to sort, search or
  page.
- The notice of a failed save isn't a toast, since it has to be an alert, and to go once a save
  works. A toast can only be taken down if it has a second button beside its Dismiss.
- The saves aren't in a `storage.slot`, since one that has failed to save stops hearing other tabs.
