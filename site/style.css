@import "stet/look";

@palette { color: #d9a53a; gray: warm }

:root {
  --font-sans: "Iowan Old Style", "Palatino Linotype", Palatino, "Book Antiqua", Georgia, serif;
  --font-heading: var(--font-sans);
  --font-size: 17px;
}

.desk {
  display: grid;
  grid-template: minmax(0, 1fr) / minmax(0, 1fr);
  height: 100dvh;
  background: radial-gradient(ellipse at 62% 35%, #4a3020, #21150f 75%);
  color: #f4e9cf;
}

canvas { display: block; width: 100%; height: 100% }
