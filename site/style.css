@import "stet/look";

@palette { color: #b5432c; gray: warm }

:root {
  --radius: 0.65rem;
  --font-heading: "Iowan Old Style", "Palatino Linotype", Palatino, Georgia, "Liberation Serif", serif;
  --paper: light-dark(#fcf8f1, #191512);
  --china: light-dark(#fffdf8, #2c2724);
  --wood: light-dark(#ebcfa4, #4a3322);
  --wood-shine: light-dark(#f4dfbd, #5a402b);
  --gingham: #c9452e59;
}

html, body { background: var(--paper) }

main.flow { max-width: 80rem }

/* Each course has its color wherever it appears. */
[data-course] { --course-soft: color-mix(in oklab, var(--course) 13%, var(--card)) }
[data-course="starter"] { --course: #cf8f16 }
[data-course="main"] { --course: #c4552f }
[data-course="side"] { --course: #4f8f4a }
[data-course="dessert"] { --course: #9a5296 }
