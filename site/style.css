@import "stet/look";

@palette { color: #d9a53a; gray: warm }

:root {
  --font-sans: "Iowan Old Style", "Palatino Linotype", Palatino, "Book Antiqua", Georgia, serif;
  --font-heading: var(--font-sans);
  --font-size: 17px;
}

.desk {
  display: grid;
  grid-template: "panel stage" minmax(0, 1fr) / 25rem minmax(0, 1fr);
  height: 100dvh;
  background: radial-gradient(ellipse at 62% 35%, #4a3020, #21150f 75%);
  color: #f4e9cf;
}

.desk.racing {
  grid-template: "top" auto "stage" minmax(0, 1fr) "bottom" auto / minmax(0, 1fr);
  -webkit-user-select: none;
  user-select: none;
}

canvas { grid-area: stage; width: 100%; height: 100% }
.racing canvas { cursor: crosshair; touch-action: none }
