.curve {
  --bark: #f2b21d;
  --silence: #c3c9cc;
  margin: 0;
}

svg {
  display: block;
  width: 100%;
}

line {
  stroke: var(--sand);
}

text {
  fill: #5b6b77;
  font-size: 10px;
  text-anchor: middle;
}

rect {
  fill: var(--silence);
}

rect.rewarded {
  fill: var(--bark);
}

polyline {
  fill: none;
  stroke: var(--coral);
  stroke-width: 2.5;
  stroke-linejoin: round;
}

figcaption {
  display: flex;
  justify-content: center;
  gap: 14px;
  margin-top: 4px;
  font-size: 0.75rem;
}

figcaption span::before {
  content: "";
  display: inline-block;
  width: 11px;
  height: 11px;
  margin-right: 5px;
  vertical-align: middle;
}

figcaption .key-bark::before {
  background: var(--bark);
}

figcaption .key-silence::before {
  background: var(--silence);
}

figcaption .key-standard::before {
  height: 3px;
  background: var(--coral);
}
