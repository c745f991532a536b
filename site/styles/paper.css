/* Everything on a page is sized in ems. One em prints as 4 mm, so A4 is 52.5em by 74.25em. */
.paper {
  position: relative; display: flex; flex-direction: column;
  min-height: 74.2em; padding: 2.6em 3em 2em;
  background: #fff; color: var(--ink); color-scheme: light;
  font-size: calc(100cqw / 52.5); line-height: 1.3; overflow-wrap: anywhere;
}
.paper :is(h2, h3, h4, p, ul) { margin: 0; padding: 0; list-style: none }
.paper small { color: var(--faint-ink); font-size: .8em; font-weight: 400 }
.paper h4 { color: var(--faint-ink); font-size: .72em; font-weight: 700; letter-spacing: .07em; text-transform: uppercase }
.paper .count { white-space: nowrap }
.paper-foot { display: flex; justify-content: space-between; gap: 2em; margin-top: auto; padding-top: 1.2em; color: var(--faint-ink); font-size: .8em }
.folio { white-space: nowrap }
.tool { display: flex; align-items: center; gap: .25em; --figure-width: 1.8em; --figure-height: 1.8em }

/* The inventory. Its cover only grows past 30em to hold a long title. */
.cover { display: grid; flex: 1; grid-template-columns: 1fr 1fr; align-items: center; gap: 1em; min-height: 17em; max-height: calc-size(min-content, max(size, 30em)) }
.cover h2 { margin-block: .2em .6em; font-size: 2.7em; font-weight: 800; letter-spacing: -.03em; line-height: 1.02 }
.tools-needed { display: grid; grid-template-columns: 1fr 1fr; gap: .5em }
.tools-needed .tool { gap: .5em; --figure-width: 2.5em; --figure-height: 2.5em }
.contents { margin-top: 1.3em }
.contents h3 { display: flex; align-items: baseline; justify-content: space-between; padding-bottom: .25em; border-bottom: .14em solid; font-size: 1.2em; font-weight: 700 }
.contents ul { display: flex; flex-wrap: wrap }
.contents li { display: grid; align-content: start; gap: .15em; min-width: 14%; padding: .7em 1.4em 0 0; break-inside: avoid }
.contents .what { width: 0; min-width: 100%; font-size: .9em }
.contents .what small { font-size: .9em; white-space: nowrap }
.specimen { display: flex; align-items: center; min-height: 4.3em; --figure-width: 3.4em; --figure-height: 3.4em }
.panels li { min-width: 25%; padding-right: .3em }
.panels .specimen { --figure-width: 6em; --figure-height: 4.8em }
.tally { display: flex; align-items: center; gap: .4em; font-size: 1.1em }
.tally .spares { color: inherit; white-space: nowrap }
.bag-notes { display: flex; align-items: end; justify-content: space-between; gap: 1em; margin-top: 1.4em }
.ruler { flex: none; width: 12.5em; text-align: center; white-space: nowrap }
.ruler::after { content: ""; display: block; height: .45em; box-shadow: inset 0 0 0 1px; background: repeating-linear-gradient(to right, var(--ink) 0 20%, #fff 0 40%) }

/* A step */
.step { display: flex; flex: 1; flex-direction: column; gap: .7em; min-width: 0; padding-block: .8em 1em; border-top: .17em solid; break-inside: avoid }
.step-head { display: flex; align-items: center; gap: 1em }
.step-head h3 { flex: none; font-size: 3em; font-weight: 800; line-height: 1 }
.step-text { flex: 1; font-size: 1.1em; white-space: pre-line }
.paper .repeat { display: flex; align-items: center; gap: .3em; padding: .15em .6em; border-radius: 1em; background: var(--ink); color: #fff; font-size: 1.5em; font-weight: 700 }
.step-body { display: flex; flex: 1; flex-wrap: wrap; gap: 1em }
.step-notes { display: flex; flex-direction: column; gap: .6em; width: min-content; min-width: 17.5em }
.callout, .lookalikes { display: grid; gap: .3em; padding: .6em .7em; border: 1px solid; border-radius: .6em }
.callout li, .worked-on { display: flex; align-items: center; gap: .5em; padding-block: .15em }
.callout .what { flex: 1; font-size: .92em; line-height: 1.15 }
.step-tools { display: flex; flex-wrap: wrap; gap: .2em .6em }
.worked-on + ul:has(li), :is(ul:has(li), .worked-on + ul) + .step-tools { padding-top: .4em; border-top: 1px solid var(--rule) }
.lookalikes { gap: .15em; border-style: dashed }
.lookalikes p { font-size: .9em }
.screw { display: flex; align-items: center; gap: .2em }
.screw .verdict { margin-left: auto; font-size: 1.2em }
.screw.unwanted svg { opacity: .45 }
.paper .caution { display: flex; align-items: center; gap: .5em; padding: .45em .7em; border-radius: .5em; background: #fff1c2; font-weight: 600 }
.callout .solid { stroke-width: .4 }
.diagram { display: flex; flex: 1 1 16em; flex-direction: column; gap: .3em }
.makes { font-size: .9em; text-align: right }
.paper .undrawn { padding: .3em .6em; border: 1px dashed; border-radius: .5em; color: var(--pencil); font-size: max(.9em, 12px) }

/* A drawing takes whatever room is left, and never pushes the page taller. */
.easel { position: relative; flex: 1; align-self: stretch }
.easel:has(svg) { min-height: max(14em, var(--least-height, 0em)) }
.easel > * { position: absolute; inset: 0; width: 100%; height: 100% }

/* A step's drawing keeps the shape of its frame, since its balloons are placed by shares of that. */
.easel > .exploded { width: auto; max-width: 100%; height: auto; max-height: 100%; margin: auto }
