@import "stet/look";

@palette { color: #b8452f; gray: warm }

:root {
  --ink: #3b2b35;
  --font-heading: "Iowan Old Style", "Palatino Linotype", Palatino, Georgia, "DejaVu Serif", serif;
}
