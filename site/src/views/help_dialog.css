.help { width: min(38rem, 100vw - 1rem); max-width: none; background: var(--paper); color: var(--ink); line-height: 1.35 }

.strip { display: grid; grid-template-columns: repeat(12, 1fr) }

h2 { outline: none; font-size: 1.6rem; font-style: italic; font-weight: 400 }
p { color: inherit }
ol { display: grid; gap: 0.6rem; padding-left: 1.3rem }
li::marker, strong { color: var(--primary-text); font-weight: 700 }

h3 { font-size: 1.2rem; font-style: italic; font-weight: 400 }
.plain-steps { padding-left: 1.3rem }
.grades { display: grid; grid-template-columns: auto 1fr; align-items: center; gap: 0.4rem 0.7rem }
.grades dt { text-align: center }
.grades dd { margin: 0 }
