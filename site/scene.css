/* Each lagoon has its own hour of the day. */

.in-first_light { --zenith: #2c2c63; --mid-sky: #96669c; --haze: #ffcfa6; --hills: #5b4682; --shallow: #2f6f86; --sun: #fff0cc; --sun-y: 340px; --stars: 0.35; }
.in-nursery { --zenith: #1b5a8c; --mid-sky: #5fb0c4; --haze: #eaf5d6; --hills: #35807f; --shallow: #1c8083; --sun: #fffbe3; --sun-y: 210px; --stars: 0; }
.in-salt_mirror { --zenith: #39549f; --mid-sky: #98aedf; --haze: #fdf0f3; --hills: #8480bb; --shallow: #4475a5; --sun: #ffffff; --sun-y: 160px; --stars: 0; }
.in-ember_flats { --zenith: #2d153f; --mid-sky: #8f3650; --haze: #ffab57; --hills: #4c1d44; --shallow: #5a3a68; --sun: #ffdf94; --sun-y: 370px; --stars: 0.2; }
.in-moon_water { --zenith: #070a22; --mid-sky: #18285a; --haze: #48699e; --hills: #101a40; --shallow: #16456b; --sun: #e3eeff; --sun-y: 200px; --stars: 0.95; }
.in-far_shore { --zenith: #23406b; --mid-sky: #6f94a8; --haze: #ffe0a0; --hills: #5d6485; --shallow: #287a80; --sun: #fff6d8; --sun-y: 320px; --stars: 0.1; }

.kind-shrimp { --kind: #ff9466; }
.kind-seed { --kind: #e3e670; }
.kind-snail { --kind: #c5a3ff; }

.scene { grid-area: top / top / middle / middle; width: 100%; height: 100%; stroke-linecap: round; stroke-linejoin: round; user-select: none; }

.zenith { stop-color: var(--zenith); }
.mid-sky { stop-color: var(--mid-sky); }
.haze { stop-color: var(--haze); }
.shallow { stop-color: var(--shallow); }
.deep { stop-color: #171a3a; }
.sunlight { stop-color: var(--sun); }

.stars { fill: white; fill-opacity: var(--stars); }
.sun { translate: 0 var(--sun-y); }
.disc { fill: var(--sun); }
.glitter { stroke: var(--sun); stroke-width: 4; stroke-opacity: 0.6; }
.far-hills { fill: color-mix(in srgb, var(--hills) 40%, var(--mid-sky)); }
.near-hills { fill: var(--hills); }
.waterline { stroke: var(--haze); stroke-width: 3; stroke-opacity: 0.75; }

.neighbor { color: color-mix(in srgb, #f76f92 72%, var(--hills)); fill: none; stroke: currentColor; }
.neighbor .back { fill: currentColor; }
.neighbor .shanks { stroke-width: 2; }
.neighbor .throat { stroke-width: 5.5; }

.weed { fill: none; stroke: color-mix(in srgb, var(--shallow) 70%, #58c9a0); stroke-opacity: 0.35; stroke-width: 5; }
.mud { fill: color-mix(in srgb, var(--kind) 19%, var(--night)); }
.buried { fill-opacity: 0.5; stroke-opacity: 0.5; }
.bed text { fill: var(--kind); fill-opacity: 0.6; font-size: 21px; letter-spacing: 0.06em; text-anchor: middle; }
.underfoot .bed text { fill-opacity: 1; }

.shape { fill: var(--kind); }
.shape .feelers { fill: none; stroke: var(--kind); stroke-width: 1.5; }
.shape .marks { fill: none; stroke: #151228a0; stroke-width: 2; }
.bubble { fill: #15122855; stroke: var(--kind); stroke-width: 2; }
.wake { fill: none; stroke: #ffffff80; stroke-width: 1.5; }
.catch-ring { fill: none; stroke: white; stroke-width: 3; }
.closing { fill: none; stroke: var(--kind); stroke-width: 4; }
.wanted .bubble { fill: #bfe6ff55; stroke: var(--chick); stroke-width: 5; }
.wanted .closing { display: none; }
.burst { stroke: var(--kind); stroke-width: 6; }

/* The birds. The chick's gray turns pink over the season. */

.flamingo { --plumage: #ff9db0; --wing: #f76f92; --neck: 27px; --leg: 8px; }
.chick { --plumage: #ebe7ee; --wing: #bfb8cb; --neck: 17px; --leg: 5px; }
.in-salt_mirror .chick, .in-nursery .chick { --plumage: #aaa3ba; --wing: #847c9b; }
.in-ember_flats .chick { --wing: #e0b4c4; }
.in-moon_water .chick { --plumage: #f2dbe3; --wing: #eda2b8; }
.in-far_shore .chick { --plumage: #ffc3cf; --wing: #f98ba7; }

.plumage { fill: var(--plumage); }
.wing { fill: var(--wing); }
.quills, .tuft { fill: none; stroke: var(--plumage); stroke-width: 3; }
.neck { fill: none; stroke: var(--plumage); stroke-width: var(--neck); }
.leg { fill: none; stroke: var(--wing); stroke-width: var(--leg); }
.bill { fill: #ffe9df; }
.bill-tip, .eye, .flight-feathers { fill: #2a1e38; }
/* Here the chick's head is level with dark hills. The outline is for when they dip below it. */
:is(.in-ember_flats, .in-moon_water) .chick .bill-tip { fill: #ffc978; stroke: #2a1e38; stroke-width: 1.2; }
.eyelid { fill: none; stroke: #2a1e38; stroke-width: 2; }
.ripple { fill: none; stroke: white; stroke-width: 3; }
.silt { fill: #e8d2b555; }
.chick text { fill: white; font: italic 22px var(--font-heading); text-anchor: middle; }
.chick .peeping { fill: var(--chick); stroke: var(--night); stroke-width: 6; paint-order: stroke; }

@media (max-width: 700px) and (orientation: portrait) {
  .stage:not(.is-playing) .scene { height: 58%; }

  /* The counts take a second row here, so the picture starts below them and its sky goes on up. */
  .is-playing .scene { grid-area: middle; }
  .is-playing:not(.eyes-shut) .top-bar { background: var(--zenith); }
}
