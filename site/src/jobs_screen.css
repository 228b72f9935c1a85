.job-cards {
  display: grid;
  grid-template-columns: repeat(auto-fill, minmax(min(20rem, 100%), 1fr));
  gap: 1rem;
  padding: 0;
  list-style: none;
}

.job-cards > li { position: relative; margin: 0 }
.job-cards > li:hover { border-color: var(--primary) }
.job-cards h2 { font: 600 1.2rem var(--font-heading); overflow-wrap: anywhere }
.job-cards h2 a { color: inherit; text-decoration: none }

/* The title's link covers its whole card. */
.job-cards h2 a::after { content: ""; position: absolute; inset: 0 }
.job-cards progress { width: 100%; margin-block-start: auto }
