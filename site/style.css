@import "stet/look";

@palette { color: #a3243b; gray: warm }

main { position: fixed; inset: 0; overflow: hidden; outline: none }
canvas { position: absolute; inset: 0; width: 100%; height: 100% }
