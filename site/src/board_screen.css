.filters { display: flex; gap: .5rem; overflow-x: auto; padding: 3px; scrollbar-width: none }
.filters button { flex: none; border-radius: 2rem }
.filters [aria-pressed=true] { background: var(--foreground); color: var(--background) }
