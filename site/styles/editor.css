@media screen {
  .app {
    display: grid; height: 100dvh;
    grid-template: "toolbar toolbar toolbar" auto "tray outline sidebar" auto "tray desk sidebar" minmax(0, 1fr) / 280px minmax(0, 1fr) 320px;
  }
  .desk { position: relative; grid-area: desk; overflow: auto; padding: 20px 24px 48px; background: var(--desk); scroll-padding: 24px }
  .papers { display: grid; grid-template-columns: 100%; gap: 20px; max-width: 210mm; margin-inline: auto; container-type: inline-size }
  .paper { border-radius: 2px; box-shadow: 0 1px 2px #0002, 0 6px 20px #0001 }
  .hint { color: var(--faint-ink); font-size: 14px }
  .selectable:has(.hint) { min-height: 16em }
  .selectable .hint { position: absolute; inset: 0; display: grid; place-items: center; pointer-events: none }

  /* An empty inventory is kept short, so that the first page of steps is in sight. */
  #inventory:has(.hint), #inventory:has(.hint) .cover { min-height: 0 }
}

.toolbar { display: flex; grid-area: toolbar; align-items: center; gap: 6px; padding: 8px 16px; border-bottom: 1px solid var(--border) }
.toolbar h1 { display: flex; align-items: center; gap: 8px; width: 272px; margin: 0; font-size: 18px; font-weight: 800; letter-spacing: -.02em }
.toolbar h1 svg { width: 24px; height: 24px; color: var(--primary-text) }
.toolbar button { flex: none }
.product-name { flex: 1; min-width: 0; max-width: 400px; margin-right: auto; font-weight: 600; text-overflow: ellipsis }
.product-name:not(:hover, :focus, :placeholder-shown) { border-color: transparent; background: none; box-shadow: none }
.toasts { --toasts-inset: auto 340px 20px auto }

#outline { display: flex; grid-area: outline; gap: 4px; overflow-x: auto; padding: 5px 16px; border-bottom: 1px solid var(--border); scrollbar-width: thin }
#outline button { flex: none; height: 44px; padding-inline: 10px; --figure-width: 36px; --figure-height: 34px }
#outline .solid { stroke-width: .4 }
#outline .figure:not(:has(svg)) { display: none }

.selectable { position: relative; display: flex; flex: 1; min-width: 0; cursor: pointer }
.selectable::after { content: ""; position: absolute; inset: -.5em -1em .6em; border: 2px solid transparent; border-radius: .7em; pointer-events: none }
.selectable:hover::after { border-color: #1f5fa833 }
.selectable.selected::after { border-color: var(--pencil) }

.sidebar { display: flex; grid-area: sidebar; flex-direction: column; min-height: 0; border-left: 1px solid var(--border) }
.sidebar h2 { margin: 0; font-size: 16px }
.inspector { display: grid; flex: 1; grid-template-columns: 100%; align-content: start; gap: 12px; overflow: auto; padding: 14px 16px }
.inspector > header { display: flex; align-items: center; gap: 2px }
.inspector > header h2 { flex: 1 }
.inspector textarea { min-height: 0 }
.inspector h3, .repeat-field { margin: 0; font-size: inherit; font-weight: 500 }
.makes-fields { display: grid; grid-template-columns: minmax(0, 1fr) auto; gap: 10px }
.makes-fields:not(:has(> label)) { grid-template-columns: auto 1fr; align-items: end }
.makes-fields > p { margin: 0 0 4px }
.repeat-field { display: grid; grid-template-rows: auto 1fr; gap: 6px }
.uses ul { display: grid; gap: 4px; margin: 6px 0 0; padding: 0 }
.uses li { display: flex; align-items: center; gap: 6px; margin: 0 }
.uses .name { flex: 1; line-height: 1.2; overflow-wrap: anywhere }
.uses p { margin: 4px 0 0 }
.tool-chips { display: flex; flex-wrap: wrap; gap: 6px }
.tool-chips button { border-radius: 1em }
.stepper { display: flex; align-items: center; border: 1px solid var(--input); border-radius: var(--radius) }
.stepper input { width: 2.4em; min-height: 0; height: 26px; padding: 0; border: 0; background: none; box-shadow: none; font-weight: 600; text-align: center }
.sidebar .letter, dialog .letter { background: var(--foreground); color: var(--background) }

.paper .steps { display: flex; flex: 1; flex-direction: column; gap: 0 }
.paper .steps > li { position: relative; display: flex; align-items: stretch; margin: 0; padding: 0; border: 0; background: none; color: inherit; break-inside: avoid }
.paper .steps > li.lifted { background: #fff }
/* A step whose picture is left out keeps its share of the page, so the others stay as they were. */
.paper .steps > li:has(.exploded), .paper .steps > li:not(:only-child):has(.left-out) { flex: 1 1 0 }
.paper .steps > li:only-child:has(.exploded) { flex: none; min-height: 34em }
.empty-page { position: absolute; inset: 3em; display: grid; place-content: start center; justify-items: center; gap: 12px; padding-top: 8em; border: 2px dashed var(--rule); border-radius: 1em; color: var(--faint-ink); font-size: 14px }
#new-page { height: 72px; border: 2px dashed var(--input) }
.steps .sortable-handle { position: absolute; top: 1em; left: -2em; z-index: 1; margin: 0; translate: -50%; color: var(--faint-ink) }

.checks { flex: none; max-height: 32%; overflow: auto; margin-top: auto; padding: 12px 16px 14px; border-top: 1px solid var(--border); background: var(--warning-soft) }
.checks.ready { background: var(--success-soft) }
.checks h2 { display: flex; align-items: center; gap: 8px; margin-bottom: 6px; font-size: 15px }
.checks ul { display: grid; gap: 8px; margin: 0; padding: 0 }
.checks li { display: flex; align-items: center; gap: 8px; margin: 0 }
.checks .remedies { display: grid; gap: 4px }
.checks p { flex: 1; margin: 0; font-size: 13px; line-height: 1.35; overflow-wrap: anywhere }
