.post { display: grid; gap: .5rem; grid-template-columns: minmax(0, 1fr); overflow-wrap: anywhere; border-top: 3px solid var(--topic) }
.post.settled { border-top-color: var(--border) }
h1, h2, p { margin: 0 }
h1 { font-size: 1.75rem; line-height: 1.2 }
h2 { font-family: var(--font-heading); font-size: 1.45rem; line-height: 1.25 }
h2 a { color: inherit; text-decoration: none }
h2 a:hover { text-decoration: underline }
.settled h2, .settled .details { color: var(--muted-foreground) }

.topic, .distance, .progress, .replies-link { display: inline-flex; align-items: center; gap: .35rem; font-size: .875rem }
.topic { color: var(--topic); font-weight: 600 }
.distance, .byline, .progress { color: var(--muted-foreground) }
.byline { margin-top: -.3rem; font-size: .875rem }
.progress.done { color: var(--foreground); font-weight: 500 }
.replies-link { text-decoration: none }

.details { white-space: pre-line }
.clipped { display: -webkit-box; -webkit-box-orient: vertical; -webkit-line-clamp: 4; overflow: hidden }
.update { padding-inline-start: .75rem; border-inline-start: 2px solid var(--topic) }
.post-bottom { margin-top: .25rem; padding-top: .75rem; border-top: 1px solid var(--border) }
.pass { color: var(--primary-text); background: color-mix(in srgb, var(--primary) 12%, transparent); border-radius: 2rem; font-weight: 600 }
