/* Only the browser knows where it breaks a page that's too full, so it writes each sheet's foot. That
   goes in the margin, where it can cover nothing. */
@page {
  size: A4; margin: 0 0 16mm; color: var(--faint-ink); font: 3.2mm/1.3 var(--font-sans);
  @bottom-left { content: var(--title); width: 162mm; margin: 0 0 3mm 12mm; overflow-wrap: anywhere }
  @bottom-right { content: counter(page) " / " counter(pages); width: 24mm; margin: 0 12mm 3mm 0 }
}

.printed-report { display: none; padding: 20mm; break-after: page }

@media print {
  :root, body { background: #fff }
  .app > :not(.desk, .printed-report), #outline, #new-page, .paper:has(.empty-page), .paper-foot, .hint, .undrawn, .steps .sortable-handle, .selectable::after { display: none }
  .printed-report { display: block }
  .paper { width: 210mm; min-height: 70.2em; padding-bottom: 0; font-size: 4mm; box-decoration-break: clone; print-color-adjust: exact }
  .paper + .paper { break-before: page }
}

/* A page that's too full grows, and until it does, the line and the warning are clipped away. The
   line runs behind what's on the page, and the warning is in the bottom margin. */
@media screen and (width > 700px) {
  .paper { overflow: clip; --sheet-end: calc(100cqw * 297 / 210 + 1px) }
  .paper::before { content: ""; position: absolute; inset: var(--sheet-end) 0 auto; border-top: 2px dashed #e0776c }
  .cover, .contents, .bag-notes, .paper-foot { position: relative }
  .paper :is(.count, .what) { background: #fff }
  .too-full {
    position: absolute; inset: auto 0 0; display: grid; place-content: center; overflow: clip;
    height: clamp(0px, (100% - var(--sheet-end)) * 1000, 1.8em); background: #f0503c2e; color: #a3261a;
  }
  .too-full::after { content: "This page is too full, and will run onto another sheet"; font-size: min(12px, 1.5em); font-weight: 700; line-height: 1 }
}
