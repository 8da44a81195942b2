ul { margin: 0; padding: 0; list-style: none }
li { margin: 0 }
li a { display: grid; grid-template-columns: auto minmax(0, 1fr) auto; gap: .75rem; align-items: center; padding: .6rem .5rem; border-radius: var(--radius); color: inherit; text-decoration: none }
li a:hover { background: var(--muted) }
.about { display: grid; overflow-wrap: anywhere }
.about small { color: var(--muted-foreground) }
@media screen { .scrolling { max-height: 18rem; overflow-y: auto } }
.name-warning { display: flex; gap: .35rem; align-items: center; color: var(--destructive); font-size: .9em; font-weight: 600 }
