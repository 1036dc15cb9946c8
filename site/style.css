@import "stet/look";

@palette { color: #0f7c86; gray: cool }
