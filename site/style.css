@import "stet/look";
@import "./styles/frame.css";
@import "./styles/canvas.css";
@import "./styles/import.css";
@import "./styles/inspector.css";
@import "./styles/policy.css";
@import "./styles/review.css";

@palette { color: #0f6b63; gray: warm }
