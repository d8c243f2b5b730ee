@import "stet/look";

@palette { color: #a8322f; gray: warm }

:root {
  --font-sans: "Iowan Old Style", "Palatino Linotype", Palatino, Georgia, "Liberation Serif", serif;
  --font-heading: var(--font-sans);
  --font-figures: system-ui, "Liberation Sans", sans-serif;
  --font-size: 17px;

  --secondary: light-dark(#fffaf0, #3a2a24);

  --linen: #efe4d0;
  --paper: #fffaf0;
  --ink: #3a2a24;
  --faint-ink: #6f5d50;
  --ruling: #dccdb4;
  --gold: #f0bf52;
  --alarm: #d3201a;
  --hint: #1668d9;
  --left-family: #7d3c6b;
  --right-family: #1f6f78;
  --strike: linear-gradient(135deg, transparent 42%, #fff 43% 46%, var(--ink) 47% 53%, #fff 54% 57%, transparent 58%);
}

html {
  color: var(--ink);
  background:
    repeating-linear-gradient(0deg, #7a5a2a0a 0 1px, transparent 1px 4px),
    repeating-linear-gradient(90deg, #7a5a2a0a 0 1px, transparent 1px 4px),
    var(--linen);
}

body { background: none }
button { touch-action: manipulation }

.side-left { --family: var(--left-family) }
.side-right { --family: var(--right-family) }

.grade-gentle { --grade: #35682d }
.grade-middling { --grade: #85570a }
.grade-tricky { --grade: #a8322f }

@media (prefers-reduced-motion: reduce) {
  *, ::before, ::after { animation: none !important; transition: none !important }
}
