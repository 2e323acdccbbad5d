/* Each view's own rules are beside it, in src/views. */
@import "stet/look";
@import "./styles/theme.css";
@import "./styles/page.css";
@import "./styles/windows.css";
@import "./styles/high_contrast.css";

@palette { color: #5b6fd6 }
