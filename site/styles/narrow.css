.panel-switch { display: none }

@media screen and (width <= 1020px) {
  .app { grid-template: "toolbar" auto "outline" auto "desk" minmax(0, 1fr) "panel" 32dvh "switch" auto / 100% }
  .toolbar { flex-wrap: wrap; gap: 2px 4px; padding: 6px 10px }
  .toolbar h1 { width: auto }
  .tray, .sidebar { grid-area: panel; overflow: auto; border-inline: 0; border-top: 1px solid var(--border) }
  .shelf { flex: none; overflow: visible }
  .tiles { grid-template-columns: repeat(auto-fill, minmax(80px, 1fr)) }
  .blocks .tiles { grid-template-columns: repeat(3, 1fr) }
  .blocks .tile { flex-direction: row; justify-content: center; gap: 6px }
  .blocks .tray-hint { display: none }
  .checks { flex: 1; max-height: none; border: 0 }
  .panel-switch { display: flex; grid-area: switch; width: auto; margin: 6px 10px }
  .panel-switch button { flex: 1 }
  .app:not(.showing-tray) .tray, .showing-tray .sidebar, .showing-step .checks, .showing-checks .inspector { display: none }
  .toasts { --toasts-inset: 12px 12px auto auto }
}

/* A whole page would be too small to read on a phone, so its contents wrap instead. */
@media screen and (width <= 700px) {
  .product-name { flex-basis: 62%; max-width: none }
  .toolbar .primary { margin-left: auto }
  #outline { padding-block: 0 }
  .desk { padding: 10px }
  .paper { min-height: 22em; padding: 1.6em 1.6em 1.4em 3em; font-size: 12px }
  .cover { flex: none; max-height: none }
  .cover h2 { font-size: 1.9em }
  .tools-needed { grid-template-columns: 1fr }
  .panels li { min-width: 33% }
  .step-notes { flex: 1 }
  .diagram { order: -1; min-height: 15em }
}
