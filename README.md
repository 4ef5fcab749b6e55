# Your Pet's Pet

Look after a sock called Argyle, who grows a decision tree from everything that you do. Then Argyle
adopts Bobbin and raises it by that tree, accidents and all. Bobbin adopts Tuft, and Tuft adopts
Lint. You win when the three tiny caregivers get through a day without a mistake.

    stet run --watch    # serves it at http://127.0.0.1:8080
    stet prove          # proves the claims
    stet test           # runs the tests, some of them in Chromium
    stet release        # writes the site to site/dist

It's written in Stet, whose pages are experimental, and has only been tried in Chromium.

## How to play

- **A day has six moments.** In each, feed Argyle, cuddle it, play, tuck it in or do nothing (keys 1
  to 5, and Enter to go on). Waiting 20 seconds is doing nothing too, unless *No hurry* is on. That
  clock stops in a dialog or a hidden tab, and doesn't start until you've made a move.
- **Ask "Why?"** of any choice, or pick a habit in a sock's tree, to follow it back to you.
- **From the second night, play make-believe.** Stage up to three scenes with Argyle, and each sock
  acts them out with the next. That's the quick way to reach a bad habit further down the family.
- A new example replaces an older one from exactly the same situation. Where two explanations fit
  equally well, a sock blames the cat. The cat never matters.

The days are the same in every game, so you can race a friend. It can be won on day 5. The game is
saved in your browser.

## Its rules, and what's proved

| Rule | What's proved |
|-|-|
| Every choice can be traced to examples that the caregiver received | Each choice cites at least one example that the caregiver already had, and all that it cites show that same care. So no sock gets a kind of care that you never gave. |
| Doing nothing is an example too | Each round adds exactly one memory to every sock, whatever was done, and changes none of the older ones. |
| Each sock learns only from the one directly above it | An adopted sock starts with no memories. Each that it gains is what the sock above it chose, by a tree grown from all of that sock's memories and nothing else. |
| Identical histories give identical habits | Two socks with the same examples in the same order have the same tree, whatever their family, generation or dates. |
| A sock can be corrected | In a situation that it has been in, it does what was last done for it there. |
| The win is earned | It comes just when a day ends with all three caregivers on six out of six. Counting those scores is only tested. |

It's also proved that a move at the wrong time changes nothing, that what a sock needs never depends
on the cat, and that *Start over* waits for a yes. The proofs are about calls that return, and don't
rule out a panic.

These are only tested:

- Which question a tree asks first, and that a habit cites exactly the examples that fit its reasons.
- That make-believe reaches every generation, and that a family can still win after four bad days.
- The days' events, the 20-second clock, the keys, saving, and playing in two tabs.
- Everything that's drawn or written on the page, including the trees, the traces and the scores.

## The code

In site/src, `rules/` has no vars or views. Start with `learning.stet`, `family.stet` and
`game.stet`. `session.stet` holds the game, `views/` has the panels and `art/` has the drawings.

A save is just the list of your moves, and is replayed on loading. So a change to the days or to the
learning changes the games that people have saved.

The page uses Stet's look, icons, dialogs, tabs, tooltips, shortcuts, data table, tree view and
zoomable. Two were left where they might have fitted:

- The decision tree is SVG and not a tree view, so that its whole shape and a lit path show at once.
- The quilt isn't a data table, since it's a fixed picture with nothing to sort, search or page.
