@page { size: A4; margin: 0 }

.printed-report { display: none; padding: 20mm; break-after: page }

@media print {
  :root, body { background: #fff }
  .app > :not(.desk, .printed-report), #outline, #new-page, .empty-page, .hint, .undrawn, .steps .sortable-handle, .selectable::after { display: none }
  .printed-report { display: block }
  .paper { width: 210mm; font-size: 4mm; box-decoration-break: clone; print-color-adjust: exact }
  .paper + .paper { break-before: page }
}

/* A page that's too full grows, and until it does, the line and the warning are clipped away. The
   line runs behind what's on the page, and the warning is in the bottom margin. */
@media screen and (width > 700px) {
  .paper { overflow: clip; --sheet-end: calc(100cqw * 297 / 210 + 1px) }
  .paper::before { content: ""; position: absolute; inset: var(--sheet-end) 0 auto; border-top: 2px dashed #e0776c }
  .cover, .contents, .bag-notes, .paper-foot { position: relative }
  .paper :is(.count, .what) { background: #fff }
  .too-full {
    position: absolute; inset: auto 0 0; display: grid; place-content: center; overflow: clip;
    height: clamp(0px, (100% - var(--sheet-end)) * 1000, 1.8em); background: #f0503c2e; color: #a3261a;
  }
  .too-full::after { content: "This page is too full, and will run onto another sheet"; font-size: min(12px, 1.5em); font-weight: 700; line-height: 1 }
}
