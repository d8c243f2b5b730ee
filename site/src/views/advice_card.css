.advice {
  padding: 0.3rem 1rem;
  border-radius: 10px;
  outline: none;
  background: var(--paper);
  box-shadow: 0 1px 4px #4a2c1050;
  line-height: 1.3;
  text-align: center;
}

p { margin: 0 }

.hint {
  display: flex;
  flex-wrap: wrap;
  align-items: center;
  gap: 0.4rem 1.5rem;
  padding-block: 0.55rem;
  box-shadow: 0 0 0 2px var(--hint), 0 4px 14px #4a2c1050;
  text-align: start;
}

.reason { font-size: 0.95em }

/* A small Phone. */
@media (width < 30rem) {
  .advice { padding-inline: 0.7rem; font-size: 0.88rem }
}

/* Sideways. If a hint is too long for its column, its words scroll and its buttons stay. */
@media (35rem <= width < 60rem) and (height < 29rem) {
  .advice { padding-inline: 0.7rem; font-size: 0.88rem }
  .hint { flex-flow: column; align-items: stretch; line-height: 1.2 }
  .row { --gap: 0.2rem }
  .row button { padding-inline: 0.45rem; font-size: inherit }

  /* The shade shows that there's more, until paper that scrolls with the words comes over it. */
  .words {
    overflow-y: auto;
    background:
      linear-gradient(var(--paper) 0 0) bottom / 100% 0.6rem no-repeat local,
      linear-gradient(transparent, #4a2c1050) 0 calc(100% - 1px) / 100% 0.5rem no-repeat;
  }
}
