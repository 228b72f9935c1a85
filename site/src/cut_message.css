.cut-message { display: flex; align-items: center; justify-content: space-between; gap: 0.5rem }
.cut-message > p { display: grid; justify-items: start }
.cut-message a { padding-block: 0.75rem; margin-block-end: -0.75rem; font-weight: 600 }
@media print { .cut-message { display: none } }
