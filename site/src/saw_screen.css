.steps { margin: 0; padding: 0; list-style: none }
.steps > li { margin: 0; border-block-end: 1px solid var(--border) }
.steps label { display: flex; align-items: center; gap: 1rem; padding-block: 0.7rem; font-size: 1.25rem }
.steps input { width: 1.5rem; height: 1.5rem; margin: 0 }
.steps b { flex: none; min-width: 5.5ch; font-size: 1.6rem; font-variant-numeric: tabular-nums }
.steps label:has(:checked) > :not(input) { color: var(--muted-foreground); text-decoration: line-through }

.alert { overflow-wrap: anywhere }
.afterward { font-size: 1.1rem }
.void { opacity: 0.5 }
.decision > button { min-height: 3rem; padding-inline: 1.5rem; font-size: 1.05rem }
@media (width < 40rem) { .decision > button { flex: 1 1 100% } }
