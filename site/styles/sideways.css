/* A phone on its side, or any screen as short, has the buttons beside the picture. Each of these
   screens gets compact.css first, and this has only what differs from that. picture.css has the
   same condition, and makes the two columns. */
@media (orientation: landscape) and ((max-width: 640px) or (max-height: 500px)) {
  .page {
    --bar-height: 44px;
  }

  .controls {
    --side: 8px;
    --foot: 10px;
    gap: 6px;
    padding-top: 8px;
  }

  .narration {
    font-size: clamp(0.8rem, 2cqw, 1rem);
  }

  .desk {
    gap: 6px;
  }

  .desk.open {
    padding-top: 2px;
  }

  .pad {
    grid-template-columns: 1.5fr 1.5fr 1.3fr 1.1fr;
    gap: 8px 5px;
  }

  .pad button {
    height: clamp(50px, 50svh - 116px, 64px);
    padding-inline: 3px;
    font-size: clamp(11px, 1.85cqw, min(1em, 3.7svh));
    line-height: 1.1;
    white-space: normal;
  }

  .pad button > svg {
    width: clamp(20px, 6.5svh, 28px);
    height: auto;
  }

  .pad .easier > svg {
    width: clamp(12px, 20svh - 52px, 20px);
    height: auto;
  }

  .slate {
    gap: 0 6px;
  }

  .slate .hint {
    line-height: 18px;
  }

  .finding {
    font-size: clamp(0.8rem, 2cqw, 1rem);
  }
}
