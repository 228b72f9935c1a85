.sawn { --plank-height: 3.25rem }

.segment {
  container-type: inline-size;
  display: flex;
  flex-direction: column;
  justify-content: center;
  align-self: stretch;
  overflow: hidden;
  font-size: 0.8125rem;
  line-height: 1.25;
  text-align: center;
  white-space: nowrap;
}

.segment > * { overflow: hidden; text-overflow: ellipsis }
.segment > span { padding-inline: 0.25rem }
@container (width < 3rem) { .segment > span { display: none } }
@container (width < 2.1rem) { .segment > b { font-size: 0.6875rem } }
@container (width < 1.2rem) { .segment > b { display: none } }

/* A saw cut is too thin to see at scale. */
.kerf { flex: none; min-width: 2px; height: calc(100% + 10px); background: var(--saw-line) }

.leftover { background: #fffdf8b8 }
.leftover.scrap { background: repeating-linear-gradient(135deg, #fffdf8d9 0 4px, #fffdf88c 4px 8px) }
.sum { font-size: 0.8125rem; font-variant-numeric: tabular-nums }
