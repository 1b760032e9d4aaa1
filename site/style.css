@import "stet/look";

/* Each kind of screen has a file, with its condition and all of its rules. Where several apply, the
   later wins. The sheets in src come after them all, and have only what every screen shares, so
   each selector in these files names `.page` to outweigh those. */
@import "./screens/laptop.css";
@import "./screens/narrow.css";
@import "./screens/upright_tablet.css";
@import "./screens/phone.css";
@import "./screens/large_font.css";
@import "./screens/small_ring.css";

@palette { color: #a05ad9 }

:root {
  color-scheme: dark;
  --font-heading: Rockwell, "Rockwell Nova", "Roboto Slab", "DejaVu Serif", Georgia, serif;
  --radius: 10px;
  --night: #1b0f2b;
  --panel: #291a40;
  --line: #4a3670;
  --ink: #170d22;
  --cream: #fff4dc;
  --faint: #c3b3dc;
  --gold: #ffd766;
  --marked: #ff8fdc;
  --good: #7df0b0;
  --trial: #2fe6dc;
}

body {
  background: var(--night);
  color: var(--cream);
}

.page button.primary { background: var(--gold); color: var(--ink); font-weight: 700 }
.page button:not([class]) { background: var(--line); color: var(--cream) }
.page button.primary:enabled:hover, .page button:not([class]):hover { filter: brightness(1.12) }

.panel {
  display: grid;
  gap: 0.6rem;
  align-content: start;
  padding: 0.9rem;
  border: 1px solid var(--line);
  border-radius: 16px;
  background: var(--panel);
  box-shadow: 0 10px 30px #0005;
  z-index: 1;
}
.panel h2 { margin: 0; color: var(--gold); font: 700 1.15rem / 1.4 var(--font-heading) }
.panel h2 small { margin-left: 0.4em; color: var(--faint); font: 400 0.8rem var(--font-sans) }
.panel p { margin: 0; font-size: 0.9rem; line-height: 1.4 }
.panel hgroup p { color: var(--faint) }

dialog { border: 1px solid var(--line); background: var(--panel); color: var(--cream) }
dialog h2 { color: var(--gold); font: 700 1.4rem var(--font-heading) }
dialog > p { color: var(--cream) }

/* Every other mark is round, so a trial's can be told by their shape alone. */
.trial-square { fill: var(--trial) }

/* Each move has a color, and a deeper one for its ruffles. */
.move-condor { --move: #b793ff; --deep: #7a4be0 }
.move-puma { --move: #4fd889; --deep: #149a58 }
.move-lightning { --move: #ffd23f; --deep: #e69500 }
.move-twister { --move: #4cc9ff; --deep: #1484d6 }
.move-volcano { --move: #ff7a85; --deep: #dc2f55 }
.move-unknown { --move: #eee6da; --deep: #b9ad9f }

@media (prefers-reduced-motion: reduce) {
  *, ::before, ::after { animation: none !important; transition: none !important }
}
