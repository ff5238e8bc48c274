@import "stet/look";

@palette { color: #3fc3e8 }

:root {
  --background: #0b1424;
  --card: #111d33;
  --popover: #111d33;
  --line: #22334d;
  --lamp: #ffd77a;
  --mint: #8cf5c8;
  --alarm: #ff9d8a;
  --radius: 12px;
  --font-sans: ui-rounded, "Avenir Next", "Segoe UI", system-ui, sans-serif;
  --font-heading: "Iowan Old Style", "Palatino Linotype", Georgia, serif;
}

body {
  background: #0b1424;
}

.game {
  display: grid;
  grid-template-rows: minmax(0, 1fr) auto;
  height: 100dvh;
}

.stage {
  position: relative;
  min-height: 0;
}

.stage canvas {
  position: absolute;
  inset: 0;
  width: 100%;
  height: 100%;
  touch-action: none;
  user-select: none;
  cursor: pointer;
}
