/* Each view's own rules are beside it, in src/views. Those sheets come after these, so a rule here
   needs a more specific selector to override one of theirs. */
@import "stet/look";
@import "./styles/theme.css";
@import "./styles/page.css";
@import "./styles/wide.css";
@import "./styles/phone.css";
@import "./styles/high_contrast.css";

@palette { color: #5b6fd6 }
