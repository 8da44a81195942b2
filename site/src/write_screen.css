textarea { min-height: 8rem }

.choice { position: relative; display: inline-flex; align-items: center; gap: .35rem; padding: .4rem .7rem; border: 1px solid var(--border); border-radius: 2rem; color: var(--topic); font-size: .875rem; cursor: pointer }
.choice:has(:checked) { background: var(--topic); border-color: var(--topic); color: var(--card) }
.choice:has(:focus-visible) { outline: 2px solid var(--ring); outline-offset: 2px }
.choice input { position: absolute; inset: 0; width: 100%; height: 100%; margin: 0; opacity: 0; cursor: pointer }
