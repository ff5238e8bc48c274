@import "stet/look";

@palette { color: #3fc3e8 }

:root {
  --radius: 12px;
  --font-sans: ui-rounded, "Avenir Next", "Segoe UI", system-ui, sans-serif;
  --font-heading: "Iowan Old Style", "Palatino Linotype", Georgia, serif;
}

body {
  background: #0b1424;
}

.game {
  display: grid;
  height: 100dvh;
}

.stage {
  position: relative;
  min-height: 0;
}

.stage canvas {
  position: absolute;
  inset: 0;
  width: 100%;
  height: 100%;
}
