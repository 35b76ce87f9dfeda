@import "stet/look";

@palette { color: #ffc93c; gray: cool }

body { background: #06202f }

main { position: fixed; inset: 0; overflow: hidden }

#sea { position: absolute; inset: 0; width: 100%; height: 100% }
