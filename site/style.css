@import "stet/look";
@import "./styles/frame.css";
@import "./styles/picture.css";
@import "./styles/tiles.css";
@import "./styles/controls.css";
@import "./styles/slate.css";
@import "./styles/notebook.css";
@import "./styles/how_to_play.css";
@import "./styles/ending.css";
@import "./styles/dialogs.css";
@import "./styles/stacked.css";
@import "./styles/compact.css";
@import "./styles/sideways.css";

@palette { color: #12708c; gray: warm }

:root {
  --radius: 12px;
  --font-sans: ui-rounded, "Trebuchet MS", system-ui, sans-serif;
  --font-heading: "Iowan Old Style", Georgia, "Liberation Serif", serif;
  --ink: #1d3345;
  --paper: #fffaf0;
  --sand: #f3e6cf;
  --pale-sand: #f5f0e6;
  --coral: #c93f2a;
  --gold: #ffc83d;
  --pale-gold: #ffefc2;
  --slate: #2b403d;
  --edge-on-dark: rgb(255 255 255 / 0.3);
  --hover-on-dark: rgb(255 255 255 / 0.12);
}
