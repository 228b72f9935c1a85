.purchase { overflow-wrap: anywhere }
.purchase h2 { margin-block: 0 0.75rem; font: 600 1.35rem var(--font-heading); break-after: avoid }
.purchase h3 { margin: 0; font-size: 0.875rem; color: var(--muted-foreground); break-after: avoid }
.purchase .columns { --gap: 1rem 2.5rem; align-items: start }
.purchase li, .purchase .choices { break-inside: avoid }
.purchase li span, .purchase li small { white-space: normal }
.purchase .badge { flex: none }
.purchase .best { font-weight: 600 }
