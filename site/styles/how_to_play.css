.how {
  display: grid;
  gap: 14px;
  margin: 4px 0 0;
  padding: 0;
  list-style: none;
  counter-reset: step;
}

.how li {
  position: relative;
  margin: 0;
  padding-left: 38px;
  counter-increment: step;
}

.how li::before {
  content: counter(step);
  position: absolute;
  left: 0;
  width: 26px;
  border-radius: 50%;
  background: var(--gold);
  font-weight: 700;
  line-height: 26px;
  text-align: center;
}
