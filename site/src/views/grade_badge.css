.grade {
  margin: 0;
  padding: 0.05em 0.6em;
  border: 1px solid;
  border-radius: 1em;
  background: var(--paper);
  color: var(--grade);
  font-size: 0.85rem;
  font-weight: 700;
  line-height: 1.25;
}
