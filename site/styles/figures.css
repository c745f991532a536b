/* Line drawings, which keep one weight of line at any scale. */
.ink { overflow: visible; fill: #eceef0; stroke: var(--ink); stroke-linecap: round; stroke-linejoin: round }
.ink * { vector-effect: non-scaling-stroke }
.ink .top { fill: var(--lit, #fff) }
.ink .front { fill: var(--plain, #f6f5f2) }
.ink .right { fill: var(--shaded, #e4e2dc) }
.wood { --lit: #fbe9c6; --plain: #f3d7a4; --shaded: #e0bb7e }
.real-size { flex: none; max-width: none; stroke-width: .9 }

.figure { display: block; flex: none; width: var(--figure-width, 3em); height: var(--figure-height, 2.1em) }
.figure svg { display: block; width: 100%; height: 100%; stroke-width: .8 }

.letter, .from-step {
  display: inline-grid; flex: none; place-items: center;
  min-width: 1.7em; height: 1.7em; padding-inline: .2em;
  font-size: .85em; font-weight: 700; line-height: 1;
}
.letter { border-radius: 1em; background: var(--ink); color: #fff }
.from-step { border: 1.5px solid var(--ink); border-radius: .25em; background: #fff; color: var(--ink) }

.metal { --lit: #a9c8ec; --plain: #7ba9de; --shaded: #5b8fcc }
.exploded { stroke-width: 1 }
.exploded svg { overflow: visible }
.guide { fill: none; stroke: var(--pencil); stroke-dasharray: 4 3 }
.leader { fill: none; stroke-width: .7 }
.balloon circle, .balloon rect + text { fill: var(--ink) }
.balloon rect, .balloon circle + text { fill: #fff }
.balloon text { stroke: none; font-size: 11.5px; font-weight: 700; text-anchor: middle }
