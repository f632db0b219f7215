@import "stet/look";

@palette { color: #e0a526 }

main { height: 100dvh; }
canvas { display: block; width: 100%; height: 100%; }
