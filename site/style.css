@import "stet/look";
@import "./styles/figures.css";
@import "./styles/paper.css";
@import "./styles/editor.css";
@import "./styles/tray.css";
@import "./styles/dialogs.css";
@import "./styles/narrow.css";
@import "./styles/print.css";

@palette { color: #1f5fa8; gray: warm }

:root {
  --font-size: 14px;
  --ink: #1d1b18;
  --faint-ink: #6b655c;
  --rule: #d8d3ca;
  --pencil: #1f5fa8;
  --desk: #e9e5dd;
}

@media (prefers-color-scheme: dark) {
  :root { --desk: #2a2824 }
}
