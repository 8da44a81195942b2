/* This takes no room. It floats over the list's end, or stays in the window if that's outside. */
.offer { position: sticky; top: 7.5rem; bottom: 4rem; height: 0; margin: .75rem 0 0 }
.offer button { position: absolute; bottom: 1.25rem; left: 50%; translate: -50% }
ol { display: grid; grid-template-columns: minmax(0, 1fr); gap: .75rem; padding: 0; list-style: none }
li { justify-self: start; max-width: 85%; margin: 0; padding: .6rem .85rem; border-radius: var(--radius); background: var(--muted) }
li.mine { justify-self: end; background: var(--private-tint) }
li p { margin: .15rem 0 0; white-space: pre-line }
li small { color: var(--muted-foreground) }
@media screen { ol { max-height: 55dvh; overflow-y: auto } }
