dialog h2 {
  font: 700 1.5rem / 1.2 var(--font-heading);
}

dialog h2:focus {
  outline: none;
}

dialog .how {
  margin-block: 14px 20px;
}

.toasts {
  --toasts-inset: 76px auto auto 50%;
  translate: -50% 0;
}

.levels[open] {
  display: grid;
  gap: 10px;
}

.levels > * {
  margin: 0;
}

.level {
  display: grid;
  justify-content: start;
  gap: 2px;
  height: auto;
  padding: 12px 16px;
  border: 1.5px solid #e0c371;
  background: var(--pale-gold);
  font-weight: 400;
  text-align: left;
  white-space: normal;
}

.level:hover {
  background: var(--gold);
}

.level b {
  font: 700 1.25rem var(--font-heading);
}

/* The focus starts at one of the levels, so all three have to fit without scrolling. */
@media (max-height: 400px) {
  .levels[open] {
    gap: 6px;
    padding-block: 12px;
  }

  .level {
    padding-block: 4px;
  }
}
