@import "stet/look";
@import "./styles/colors.css";
@import "./styles/page.css";
@import "./styles/board.css";
@import "./styles/toolbar.css";
@import "./styles/inspector.css";
@import "./styles/forms.css";
@import "./styles/overview.css";
@import "./styles/phone.css";

@palette { color: #5b4636; gray: warm; buttons: ink }
