@import "stet/look";
@import "./styles/frame.css";
@import "./styles/subjects.css";
@import "./styles/table.css";
@import "./styles/panels.css";
@import "./styles/alternatives.css";
@import "./styles/preview.css";
@import "./styles/plan.css";
@import "./styles/picture.css";
@import "./styles/overview.css";
@import "./styles/time_off.css";
@import "./styles/narrow.css";

@palette { color: #5b45d6; gray: warm }

:root {
  --radius: 10px;
  --font-heading: ui-rounded, "Trebuchet MS", var(--font-sans);
  --desk: light-dark(#fbf4e6, #110f0c);
}
