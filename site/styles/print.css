@page { size: A4; margin: 0 }

.printed-report { display: none; padding: 20mm; break-after: page }

@media print {
  :root, body { background: #fff }
  .app > :not(.desk, .printed-report), #outline, #new-page, .empty-page, .hint, .undrawn, .steps .sortable-handle, .selectable::after { display: none }
  .printed-report { display: block }
  .paper { width: 210mm; font-size: 4mm; box-decoration-break: clone; print-color-adjust: exact }
  .paper + .paper { break-before: page }
}

/* A page that's too full grows. This line is clipped away until it does. */
@media screen and (width > 700px) {
  .paper { overflow: clip }
  .too-full::after { content: "This page is too full, and will run onto another sheet" }
  .too-full {
    position: absolute; inset: calc(100cqw * 297 / 210 + 1px) 0 auto; border-top: 2px dashed #a3261a;
    background: #fde0dcee; color: #a3261a; font-size: 12px; font-weight: 700; text-align: center;
  }
}
