ol { display: grid; grid-template-columns: minmax(0, 1fr); gap: .75rem; padding: 0; list-style: none }
li { justify-self: start; max-width: 85%; margin: 0; padding: .6rem .85rem; border-radius: var(--radius); background: var(--muted) }
li.mine { justify-self: end; background: var(--private-tint) }
li p { margin: .15rem 0 0; white-space: pre-line }
li small { color: var(--muted-foreground) }
@media screen { ol { max-height: 55dvh; overflow-y: auto } }
