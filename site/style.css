@import "stet/look";

@palette { color: #e2600c; gray: warm }

body { margin: 0 }
main { height: 100dvh; display: grid }

.stage { position: relative; min-width: 0; min-height: 0; overflow: hidden }
.stage canvas { position: absolute; inset: 0; width: 100%; height: 100%; touch-action: none }
