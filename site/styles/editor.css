.desk { padding: 1.5rem; background: light-dark(#e9e5dd, #171614) }
.papers { display: grid; grid-template-columns: 100%; gap: 1.25rem; max-width: 210mm; margin-inline: auto; container-type: inline-size }
