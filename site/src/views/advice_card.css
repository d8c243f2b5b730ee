.advice {
  padding: 0.3rem 1rem;
  border-radius: 10px;
  outline: none;
  background: var(--paper);
  box-shadow: 0 1px 4px #4a2c1050;
  line-height: 1.3;
  text-align: center;
}

p { margin: 0 }

.hint {
  display: flex;
  flex-wrap: wrap;
  align-items: center;
  gap: 0.4rem 1.5rem;
  padding-block: 0.55rem;
  box-shadow: 0 0 0 2px var(--hint), 0 4px 14px #4a2c1050;
  text-align: start;
}

.reason { font-size: 0.95em }

@media (width < 30rem) {
  .advice { padding-inline: 0.7rem; font-size: 0.88rem }
}
