@import "stet/look";

@palette { color: #c8372d; gray: warm }

main { display: grid; grid-template: minmax(0, 1fr) auto / minmax(0, 1fr); height: 100dvh }

.stage { position: relative; overflow: hidden; background: #24564e }
#model { display: block; width: 100%; height: 100% }
.stage > header { position: absolute; top: 1.25rem; left: 1.5rem; color: #fffdf7 }
