@import "stet/look";
@import "./cramped.css";

@palette { color: #b8452f; gray: warm }

:root {
  --ink: #3b2b35;
  --paper: #fffcf5;
  --highlight: #fff0c2;
  --thread: #d8c5a8;
  --met: #2c7345;
  --met-tint: #e4f3e1;
  --missed: #b3302a;
  --missed-tint: #fde6e0;
  --radius: .7rem;
  --font-size: 15px;
  --font-heading: "Iowan Old Style", "Palatino Linotype", Palatino, Georgia, "DejaVu Serif", serif;
}

html, body { background: #f3e8d7 }

.page { max-width: 82rem; margin: auto; padding: .75rem 1.5rem 2rem; background: none; color: var(--ink); outline: none }

.masthead { display: flex; flex-wrap: wrap; align-items: center; justify-content: space-between; gap: .25rem 1rem; margin-bottom: .75rem }
.masthead hgroup { display: flex; flex-wrap: wrap; align-items: baseline; gap: 0 1rem }
.masthead h1 { margin: 0; font: italic 700 1.8rem/1.3 var(--font-heading) }
.masthead p { margin: 0; color: #66554f }

main { display: grid; grid-template-columns: minmax(0, 3fr) minmax(0, 2fr); gap: 1.1rem; align-items: start }
.column { display: grid; grid-template-columns: minmax(0, 1fr); gap: 1.1rem }

/* Each panel is a patch of cloth, sewn on. */
.patch {
  padding: 1.1rem 1.25rem; border-radius: 1.1rem; background: var(--paper); box-shadow: 0 2px 8px #5b3d1f22;
  outline: 2px dashed var(--thread); outline-offset: -7px;
}
.patch > h2 { margin: 0 0 .5rem; font: 700 1.1rem var(--font-heading) }
.playroom { position: relative; overflow: hidden; padding: 0; outline: none }
.clock {
  position: absolute; top: .6rem; left: .6rem; margin: 0; padding: .2rem .8rem; border-radius: 1rem;
  background: var(--ink); color: var(--paper); font-size: .85rem; font-weight: 700;
}

/* The game's quilt and a rescue's scoreboard take turns in one place, and so look alike. */
:is(.quilt, .scoreboard) .goal { margin: -.4rem 0 .6rem; color: var(--muted-foreground); font-size: .9rem }
:is(.quilt, .scoreboard) ul { display: grid; gap: 4px; margin: 0; padding: 0; list-style: none }
:is(.quilt, .scoreboard) .score { font-weight: 700; font-variant-numeric: tabular-nums; text-align: end }

/* app.stet has this width too, to put the panels in order. */
@media (width < 62rem) {
  .page { max-width: 48rem; padding-inline: .6rem }
  main { grid-template-columns: minmax(0, 1fr) }
}

@media (width < 40rem) {
  .clock { position: static; border-radius: 0; text-align: center }
  .patch:not(.playroom) { padding-inline: 1rem }
}
