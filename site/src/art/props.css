.prop { fill: none; stroke: var(--ink); stroke-width: 2.5; stroke-linecap: round; stroke-linejoin: round }
.prop-icon { flex: none; width: var(--prop-size, 1.75rem); height: var(--prop-size, 1.75rem) }
