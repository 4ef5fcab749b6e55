/* How each part wraps once the window is too narrow for the five cares to share a row.

   22.5rem is 360 pixels in the usual font, the narrowest phone that the ordinary layout fits. It has
   to be in rem, because large text needs the same room in letters: at a font size of 24, a phone
   that's 390 wide has to wrap too. A media query can't use a variable, so these rules are gathered
   here and not kept beside their views. test/reach.mjs checks them on every screen.

   The views' own sheets come after this one, so each rule names the panel around it to outrank them. */
@media (width < 22.5rem) {
  /* control_parts.stet */
  .controls .prompt { flex-wrap: wrap; gap: .4rem 1rem }
  .controls .prompt hgroup { flex: 1 1 8rem }
  .controls .cares { display: flex; flex-wrap: wrap; row-gap: .5rem }
  .controls .cares button { flex: 1 0 30% }
  .controls .outcomes li { flex-wrap: wrap; justify-content: end; gap: .2rem .5rem; padding-block: .3rem }
  .controls .outcomes span { flex-basis: 6rem }

  /* bedtime.stet */
  .controls .segmented { display: grid; flex-basis: 100%; grid-template-columns: 1fr 1fr }
  .controls .signal { padding-inline: 0 }
  .controls .suggestions button { max-width: 100%; height: auto; padding-block: .2rem; white-space: normal }

  /* milestones.stet */
  .controls .heirloom { flex-wrap: wrap }

  /* mind.stet */
  .mind .readiness, .mind [role="tablist"] { flex-wrap: wrap; row-gap: .2rem }

  /* quilt.stet: a row's names and score go above its squares. */
  .quilt li { grid-template-columns: repeat(6, minmax(0, 1fr)); gap: 2px }
  .quilt .pair { grid-area: 1 / 1 / auto / 6 }
  .quilt .score { grid-area: 1 / 6; justify-self: end }
  .quilt .square { --prop-size: min(1.5rem, 10vw) }

  /* rescue.stet: a bar goes below its name and score. */
  .scoreboard li { grid-template-columns: auto minmax(0, 1fr) auto; gap: 0 .4rem }
  .scoreboard .track { grid-area: 2 / 1 / auto / -1 }

  /* popup.stet */
  .popup { padding-inline: .8rem }
  .popup header { gap: .25rem }
  .popup header button { margin-inline: 0 }
  .popup header h2 { font-size: 1rem; overflow-wrap: anywhere }

  /* diary.stet: each label goes above its value, which has no room beside it. */
  .popup :is(.table-footer, .table-page-size) { flex-wrap: wrap; flex-shrink: 1; min-width: 0 }
  .popup .memories td { padding-inline-start: 0 }
  .popup .memories td::before { position: static; display: block; float: none; width: auto; margin: 0 }

  /* why.stet: the words go below the picture. */
  .popup .strip li { grid-template-columns: minmax(0, 1fr) }
  .popup .strip li > svg { grid-row: auto }
}
