ul { margin: 0; padding: 0; list-style: none }
li { display: grid; grid-template-columns: auto minmax(0, 1fr) auto; gap: .75rem; align-items: start; margin-bottom: 1rem; overflow-wrap: anywhere }
li p { margin: 0; white-space: pre-line }
