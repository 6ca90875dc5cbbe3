@import "stet/look";

@palette { color: #14739c }
