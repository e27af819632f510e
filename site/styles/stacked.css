/* With no room for the panel beside the picture, it goes underneath and the whole page scrolls. */
@media (max-width: 960px) {
  .page > main {
    grid-template-columns: minmax(0, 1fr);
  }

  .panel {
    contain: none;
    overflow: clip;
  }

  .panel > footer {
    position: static;
  }
}
