@import "stet/look";

@palette { color: #d9a53a; gray: warm }

:root {
  --font-sans: "Iowan Old Style", "Palatino Linotype", Palatino, "Book Antiqua", Georgia, serif;
  --font-heading: var(--font-sans);
  --font-size: 17px;
}

.desk {
  display: grid;
  grid-template: "panel stage" minmax(0, 1fr) / 25rem minmax(0, 1fr);
  height: 100dvh;
  background: radial-gradient(ellipse at 62% 35%, #4a3020, #21150f 75%);
  color: #f4e9cf;
}

.desk.racing {
  grid-template: "top" auto "stage" minmax(0, 1fr) "bottom" auto / minmax(0, 1fr);
  -webkit-user-select: none;
  user-select: none;
}

canvas { grid-area: stage; width: 100%; height: 100% }
.racing canvas { cursor: crosshair; touch-action: none }

/* The bars of a race. Their heights are fixed, so that the page never jumps under the pen. */

.top-bar {
  grid-area: top;
  display: grid;
  grid-template: "ink figures tools" 4.2rem / 1fr auto 1fr;
  align-items: center;
  padding-inline: 1.1rem;
  border-bottom: 2px solid #86601a;
  background: #21150f;
}

.ink { grid-area: ink }
.tools { grid-area: tools; display: flex; justify-content: end }
.ink-sum { margin: 0; color: #cdb993; font-size: 0.85rem; white-space: nowrap }
.ink-sum, .figures { font-variant-numeric: lining-nums tabular-nums }

.drops { display: flex; gap: 4px; margin-bottom: 3px }

.drops > span {
  display: flex;
  align-items: end;
  width: 16px;
  height: 23px;
  background: #4d3a2c;
  clip-path: path("M8 0C10 6 16 10 16 15A8 8 0 0 1 0 15C0 10 6 6 8 0Z");
}

.drops span span { width: 100%; background: #6f9bff }

.top-bar .figures { grid-area: figures; grid-template-columns: 5.2rem 9rem 4rem 4rem; text-align: center }
.figures { display: grid; margin: 0 }
.figures dt { color: #cdb993; font-size: 0.8rem; font-style: italic; font-weight: normal }
.figures dd { margin: 0; font-size: 1.35rem; line-height: 1.2; white-space: nowrap }

.bottom-bar {
  grid-area: bottom;
  display: grid;
  grid-template: 3.8rem / auto minmax(0, 36rem) auto;
  justify-content: center;
  align-items: center;
  gap: 0.6rem;
  padding-inline: 0.6rem;
  border-top: 2px solid #86601a;
  background: #21150f;
}

.bottom-bar p { margin: 0; font-size: 1.1rem; line-height: 1.2; text-align: center }
.bottom-bar button { width: 4.6rem; height: 74%; touch-action: none }

@media (pointer: coarse) {
  .bottom-bar kbd { display: none }
}

@media (max-width: 800px) {
  .top-bar { grid-template: "ink tools" 3.5rem "figures figures" 2.7rem / minmax(0, 1fr) auto; padding-inline: 0.6rem }
  .top-bar .figures { grid-template-columns: 1.2fr 2.2fr 1fr 1fr }
  .top-bar .figures dd { font-size: 1.05rem }
  .tools { align-self: start }
  .tools button { width: 2rem; min-width: 0; height: 2.2rem; min-height: 0 }
  .drops { gap: 0 }
  .top-bar .ink-sum { font-size: 0.72rem }
  .bottom-bar { grid-template-rows: 4.8rem }
  .bottom-bar p { font-size: 0.9rem }
}

/* The panel beside the page. */

.panel {
  grid-area: panel;
  display: grid;
  grid-template-columns: minmax(0, 1fr);
  align-content: safe center;
  gap: 0.9rem;
  padding: 1.2rem 1rem 1.2rem 2.4rem;
  overflow-y: auto;
}

.panel h1 { color: #ecc468; font-size: 2.4rem; font-style: italic; font-weight: normal; line-height: 1.05 }
.panel :is(h1, p, ol, ul) { margin: 0; padding: 0; list-style: none }
.panel > .primary { min-height: 2.8rem; font-size: 1.15rem }
.choices { display: flex; gap: 0.5rem }
.choices > :not(.icon) { flex: 1 }

.folios li { border-bottom: 1px solid #ffffff1a }

.folios .folio {
  display: grid;
  grid-template-columns: 1.6rem 1fr;
  grid-auto-flow: column;
  align-items: center;
  gap: 0.25rem;
  width: 100%;
  padding: 0.45rem 0.3rem;
  text-align: left;
}

.folios .kept {
  display: flex;
  align-items: center;
  gap: 0.35rem;
  margin-left: 1.85rem;
  padding: 0.15rem 0.3rem;
  color: #ecc468;
  font-size: 0.85rem;
}

@media (pointer: coarse) {
  .folios .kept { padding-block: 0.45rem }
}

.folios button:hover { background: #ffffff12 }
.bests { display: grid; margin-right: 0.2rem; text-align: right }
.bests small { color: #cdb993; font-size: 0.85rem; font-variant-numeric: lining-nums; line-height: 1.1; white-space: nowrap }
.numeral { color: #ecc468 }

.seal {
  display: grid;
  place-items: center;
  width: 1.7em;
  height: 1.7em;
  border: 1px dashed #7d6650;
  border-radius: 50% 46% 52% 47%;
  color: #7d6650;
  font-size: 0.72rem;
}

.seal svg { width: 1em; height: 1em }

.seal.won {
  border: none;
  background: radial-gradient(circle at 35% 30%, #dc5236, #8f2113);
  box-shadow: inset 0 0 0 0.12em #a52b19, inset 0 0 0 0.16em #e9765c80, 0 2px 4px #0007;
  color: #ffe2c4;
}

.results .alert { border: 1px solid #ecc468 }

.verdict { display: grid; gap: 0.4rem; font-variant-numeric: lining-nums }
.verdict b { color: #ecc468; font-size: 1.35rem; font-weight: normal }
.verdict .scrawl { color: #f5b19c; font-size: 0.9rem; font-style: italic }
.verdict .fault-key { display: flex; justify-content: space-evenly; height: 1.9rem; border-radius: var(--radius); background: #f4e9cf; color: #21150f }
.fault-key li { display: flex; align-items: center; gap: 0.3rem; margin: 0 }
.fault-key svg { width: 1.2rem; fill: none; stroke-width: 2.2; stroke-linecap: round; stroke-linejoin: round }

/* The panel is centered, so it keeps room for the key, or the button would move as it's pressed. */
.results:not(:has(.fault-key)) { padding-bottom: 3.5rem }

.results .figures { grid-template-columns: repeat(4, auto); justify-content: space-between }
.results .seals { display: grid; grid-auto-columns: 1fr; grid-auto-flow: column; gap: 0.3rem; margin-block: 0.3rem }
.seals li { display: grid; justify-items: center; align-content: start; margin: 0; color: #a89275; text-align: center }
.seals small { max-width: 4.2rem; font-size: 0.78rem; line-height: 1.2 }
.seals li.earned { color: inherit }
.seals .seal { margin-bottom: 0.4rem; font-size: 1.9rem }

@media (prefers-reduced-motion: no-preference) {
  .seals .won { animation: stamp 0.3s 0.4s ease-in backwards }
  .seals li:nth-child(2) .won { animation-delay: 0.7s }
  .seals li:nth-child(3) .won { animation-delay: 1s }
  .seals li:nth-child(4) .won { animation-delay: 1.3s }
}

@keyframes stamp {
  from { opacity: 0; transform: scale(2) rotate(-20deg) }
}

@media (max-width: 800px) {
  .desk:not(.racing) { grid-template: "stage" min(90vw, 44dvh) "panel" 1fr / minmax(0, 1fr); height: auto; min-height: 100dvh }
  .panel { align-content: start; padding: 0.6rem 1rem 1.5rem }
  .panel h1 { font-size: 1.9rem }
  .verdict { font-size: 0.88rem }
  .verdict b { font-size: 1.2rem }
}

.help { width: min(38rem, 94vw) }

/* The rules scroll by themselves, or the focus on Close would open a long help at its end. */
.help[open] { display: grid; grid-template-rows: auto minmax(0, 1fr) auto; justify-items: start }
.help .rules { border-bottom: 1px solid #86601a; overflow-y: auto }
.help .rules p:first-child { margin-top: 0 }

.help p { color: inherit }
.help b, dialog h2 { color: #ecc468 }
