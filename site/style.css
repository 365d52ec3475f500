@import "stet/look";

@palette { color: #ffc94d }

:root {
  --radius: 12px;
  --font-heading: "Cooper Black", Georgia, "Liberation Serif", serif;
  --night: #171233;
}

body { margin: 0; background: var(--night) }

/* The fairground fills the window, and the booth stands beside it. */
.fair {
  display: grid;
  grid-template: 100dvh / minmax(0, 1fr) 21rem;
}

.stage {
  container-type: size;
  display: grid;
  place-items: center;
  overflow: clip;
  background: #11222e;
}

.scene { position: relative; width: 100cqmin; height: 100cqmin }
.scene canvas { position: absolute; max-width: none }
#pool { inset: 0; width: 100%; height: 100% }

/* The pool's canvas shows 800 by 800 of the fairground's 2,000 by 1,000. */
.fairground { left: -75%; top: -12.5%; width: 250%; height: 125% }
