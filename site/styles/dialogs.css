.part-dialog header { display: grid; grid-template-columns: 1fr auto; align-items: center; justify-items: start; gap: 8px }
.part-dialog h2 { margin: 0 }
.part-dialog .preview { display: grid; grid-row: span 2; place-items: center; width: 104px; height: 84px; border: 1px solid var(--rule); border-radius: 8px; background: #fff; --figure-width: 84px; --figure-height: 66px }
.part-dialog .fields { display: grid; grid-auto-columns: minmax(0, 1fr); grid-auto-flow: column; align-items: end; gap: 10px }
.part-dialog input:invalid { border-color: var(--destructive) }
.part-dialog footer .danger { margin-right: auto }

dialog.confirm p { white-space: pre-line }

.parts-list { width: min(908px, 100vw - 24px); max-width: none }
.parts-list footer { margin-top: 16px }
