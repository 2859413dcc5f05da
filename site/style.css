@import "stet/look";

@palette { color: #c93a2a; gray: warm }

.stage { width: 680px; height: 100dvh }
canvas { display: block; width: 100%; height: 100% }
