@import "stet/look";
@import "./scene.css";
@import "./score.css";

@palette { color: #ff8fa3 }

:root {
  --font-heading: "Iowan Old Style", "Palatino Linotype", Palatino, Georgia, serif;
  --radius: 14px;
  --night: #151228;
  --cream: #fff4ea;
  --faint: #cfc3d8;
  --pink: #ff9db0;
  --chick: #bfe6ff;
  --pad-height: 2.8rem;
}

body { margin: 0; background: var(--night); }

.stage {
  position: fixed;
  inset: 0;
  display: grid;
  grid-template: "top" auto "middle" minmax(0, 1fr) "deck" auto / minmax(0, 1fr);
  color: var(--cream);
  background: var(--night);
  outline: none;
}

:is(.pad, .choice, .hint) kbd {
  padding: 0.1em 0.55em;
  border: 1px solid color-mix(in srgb, currentColor 45%, transparent);
  border-radius: 6px;
  background: none;
  box-shadow: none;
  color: inherit;
  font: 600 0.78rem/1.5 var(--font-sans);
}

.eyes-shut :is(.scene, .ribbon, .caption) { display: none; }
.listening { grid-area: middle; place-self: center; color: #8b80a3; font: italic 1.6rem var(--font-heading); }

/* The bar along the top. */

.top-bar { grid-area: top; z-index: 1; display: flex; align-items: center; gap: 0.4rem 2rem; padding: 0.8rem 1.5rem; }
.top-bar h1 { margin: 0; font-size: 1.4rem; font-weight: 500; white-space: nowrap; }
.tools { display: flex; gap: 0.25rem; margin-left: auto; }
.tools button { color: inherit; }
.tools button:hover, .tools button[aria-pressed="true"] { background: #ffffff26; }

.counts { display: flex; gap: 1.25rem; margin: 0; }
.counts div { display: flex; align-items: baseline; gap: 0.4rem; }
.counts dt { color: inherit; font-size: 0.85rem; }
.counts dd { margin: 0; font: 500 1.4rem var(--font-heading); font-variant-numeric: lining-nums tabular-nums; }
.counts .eaten dd { color: #ffc2cd; }
.counts .fed dd { color: var(--chick); }

.band { display: flex; align-items: center; gap: 0.25rem; margin: 0; font-size: 0.75rem; }
.band span { padding: 0.1rem 0.55rem; border-radius: 1rem; background: #15122840; color: #ffffffa0; transition: background 0.5s, color 0.5s; }
.band .lit { background: var(--cream); color: var(--night); }

/* The panel of words. It scrolls before it reaches the pads. */

.panel {
  grid-area: top / top / deck / deck;
  z-index: 2;
  place-self: start;
  display: grid;
  gap: 1rem;
  width: 26rem;
  max-height: calc(100% - var(--pad-height) - 2.5rem);
  margin: 1.5rem max(1.5rem, 50vw - 46rem);
  padding: 1.75rem;
  overflow-y: auto;
  border-radius: 22px;
  background: #151228f2;
  line-height: 1.55;
}

.panel > * { margin: 0; }
.panel > p { font-size: 1rem; }
.panel h1 { font-size: 2.3rem; font-weight: 500; line-height: 1.05; }
.is-title h1 { font-size: 3.4rem; }
.panel h1 em { display: block; color: var(--pink); }
.panel .eyebrow { margin-bottom: -0.5rem; color: var(--pink); font-size: 0.75rem; letter-spacing: 0.14em; text-transform: uppercase; }
.panel .hint { color: var(--faint); font-size: 0.8rem; }

.choice { min-height: 2.9rem; gap: 0.7rem; padding-inline: 1.2rem; border: 1px solid #ffffff40; border-radius: 2rem; background: none; color: inherit; }
.choice.primary { border: none; background: var(--pink); color: var(--night); font-weight: 700; }
.choice:hover { filter: brightness(1.1); }

.season { display: flex; flex-flow: row wrap; align-items: center; gap: 0.35rem; }
.season button { display: grid; place-content: center; width: 2.2rem; height: 2.2rem; border: 1px solid #ffffff59; border-radius: 50%; }
.season button[aria-pressed="true"] { background: var(--cream); color: var(--night); }
.season button:disabled { opacity: 0.35; }
.season .hint { margin-left: auto; }

.panel .examples { display: grid; gap: 0.3rem; padding: 0; list-style: none; color: var(--faint); font-size: 0.9rem; line-height: 1.3; }
.examples li { margin: 0; padding-left: 0.6rem; border-left: 3px solid #ffffff26; }
.examples [aria-current="true"] { border-color: var(--pink); color: var(--cream); }

/* These have the most to say, so they're set closer. */
.panel:has(.examples, .advice) { gap: 0.65rem; line-height: 1.35; }
.panel:has(.examples, .advice) .choice { padding-inline: 0.9rem; }
.panel:has(.advice) .wreath { width: min(13rem, 17vh); }

.stage dialog { background: #211c3a; }

.stage .unsaved { margin: 0; padding: 0.5rem 0.8rem; border-radius: 10px; background: var(--cream); color: var(--night); font-size: 0.85rem; line-height: 1.35; }

/* Stet's own notices would otherwise lie over the pads. */
#notices { inset-block: 0.5rem auto; }

/* The pads along the bottom. */

.deck { grid-area: deck; z-index: 1; display: grid; justify-items: center; grid-template-columns: minmax(0, 1fr); gap: 0.4rem; padding: 0.6rem 0.75rem 0.75rem; }
.caption { height: 1.5rem; margin: 0; font: italic 1.1rem/1.5rem var(--font-heading); white-space: nowrap; }
.pads { display: grid; grid-template-columns: 1fr 1.3fr 1fr; gap: 0.5rem; width: min(100%, 40rem); }

.pad {
  display: flex;
  align-items: center;
  justify-content: center;
  gap: 0.6rem;
  height: var(--pad-height);
  border: 1px solid #ffffff26;
  border-radius: 14px;
  background: #ffffff0f;
  touch-action: none;
  user-select: none;
  -webkit-user-select: none;
}

.pad:active { background: #ff9db055; }

@media (pointer: coarse) {
  .choice kbd, .season .hint { display: none; }
}

@media (max-width: 1000px) {
  .tools span { display: none; }
  .band span { width: 0.6rem; height: 0.6rem; padding: 0; font-size: 0; }
}

@media (max-height: 520px) {
  .ribbon, .stage:not(.is-playing) .caption { display: none; }
  .panel { gap: 0.7rem; width: 23rem; max-height: calc(100% - var(--pad-height) - 1.5rem); margin: 0.5rem; padding: 1.1rem; line-height: 1.35; }
  .panel h1 { font-size: 1.8rem; }
  .keepsake .counts { flex-direction: row; gap: 0.8rem; }
  .keepsake .counts div { flex-direction: column; align-items: center; gap: 0; }
  .wreath { width: 17vh; }
  .pads { width: 100%; }
  :root { --pad-height: 4rem; }
}

@media (max-height: 520px) and (orientation: landscape) {
  .panel:has(.keys, .keepsake) { gap: 0.5rem; width: min(40rem, 100% - 11rem); }

  /* A drill's headings share a line, as do its two rows of buttons, where there's room. */
  .panel:has(.examples) { display: flex; flex-wrap: wrap; align-items: center; justify-content: space-between; padding-block: 0.8rem; }
  .panel:has(.examples) > :not(.eyebrow, h1, .row, .season) { width: 100%; }
  .panel:has(.examples) .eyebrow { margin-bottom: 0; }
  .panel:has(.examples) :is(.unsaved, h1) { order: -1; }
  .panel .examples { gap: 0.15rem; }
}

@media (max-width: 700px) and (orientation: portrait) {
  .top-bar { flex-wrap: wrap; column-gap: 0.5rem; padding: 0.5rem 0.9rem; }
  .top-bar h1 { font-size: 1.2rem; }
  .top-bar .counts { order: 1; width: 100%; }
  .panel { grid-area: middle; place-self: end stretch; width: auto; max-height: 100%; gap: 0.8rem; margin: 0; padding: 1.25rem; border-radius: 22px 22px 0 0; background: var(--night); }
  .panel h1 { font-size: 2rem; }
  .caption { font-size: 0.9rem; }
  :root { --pad-height: 6rem; }
  .pad { flex-direction: column; }
  .stage:not(.is-playing) :is(.ribbon, .caption) { display: none; }
}
