/* The ribbon that slides by as you dance, and the wreath that it leaves. */

.ribbon { width: min(100%, 1200px); height: 84px; mask-image: linear-gradient(90deg, transparent, black 15%, black 85%, transparent); }
.ribbon text { font-size: 14px; font-weight: 700; text-anchor: middle; }
.present { fill: #ffffff1f; stroke: #ffffff59; }
.tick { fill: #ffffff59; }
.last-bar { stroke: var(--faint); stroke-width: 2; }
.suggested { fill: var(--faint); }
.suggested circle { fill: none; stroke: var(--faint); stroke-dasharray: 3 3; }

.thread { fill: none; stroke: var(--kind); stroke-width: 2; stroke-opacity: 0.7; }
.footprint { fill: var(--pink); }
.by-chick .footprint { fill: var(--chick); r: 6px; translate: 17px -1px; }
.tie text { fill: var(--night); }
.note circle { fill: var(--night); stroke: var(--kind); stroke-width: 2; }
.fate-eaten .note circle { fill: color-mix(in srgb, var(--kind) 40%, var(--night)); stroke: white; stroke-width: 4; }
:is(.fate-wanted, .fate-fed) .note circle { fill: #3b6488; stroke: var(--chick); stroke-width: 7; }
.tie.fate-missed :is(.note, .thread) { opacity: 0.25; }

.keepsake { display: flex; align-items: center; justify-content: space-evenly; }
.keepsake .counts { flex-direction: column; gap: 0.3rem; }
.keepsake .counts div { justify-content: space-between; gap: 1rem; }
.keepsake .counts dd { font-size: 1.9rem; }
.wreath { width: min(13rem, 27vh); }
.wreath .thread { stroke-width: 1; }
.hub { fill: none; stroke: var(--pink); stroke-opacity: 0.6; }
.berry { fill: var(--kind); }
.fate-fed .berry { fill: var(--chick); stroke: var(--chick); }
.fate-missed .berry { fill: var(--night); stroke: #ffffff59; }
