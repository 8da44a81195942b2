@import "stet/look";

@palette { color: #b4472b; gray: warm }

:root {
  --radius: 8px;
  --font-size: .95rem;
  --font-heading: "Iowan Old Style", "Palatino Linotype", Charter, Georgia, serif;
}

.account-link { color: inherit; text-decoration: none; flex-wrap: nowrap }
.counted-icon { position: relative; display: inline-flex }
.counted-icon > svg { width: 1.25rem; height: 1.25rem }
.unread-count { position: absolute; top: -.3rem; inset-inline-end: -.5rem; min-width: 1.5em; padding-inline: .4em; border-radius: 1em; background: var(--primary); color: var(--primary-foreground); font-size: .68rem; font-weight: 600; line-height: 1.5; text-align: center }
/* On a tablet, a steward's five links leave no room for the app's name. */
@media (min-width: 48rem) and (max-width: 62rem) {
  .shell > header:has(nav a:nth-child(5)) .brand span { position: absolute; clip-path: inset(50%) }
}
.hint { display: block; margin-top: .25rem; color: var(--muted-foreground) }

.sign-in { width: 100%; max-width: 24rem; margin-inline: auto }
.signed-out { visibility: hidden }
.sign-in-again { width: 26rem; border: 0; background: none; box-shadow: none }
.sign-in-again[open] { display: grid; gap: 1rem }
.sign-in-again > .row { order: -1 }
.sign-in-again::backdrop { background: var(--background) }
fieldset[name=code] { display: contents }

.topic-heads_up { --topic: light-dark(#b42318, #fda29b) }
.topic-lost_and_found { --topic: light-dark(#96590a, #f5c26b) }
.topic-help_wanted { --topic: light-dark(#1d5fa8, #8fc1f7) }
.topic-giving_away { --topic: light-dark(#2b7040, #8fd6a3) }
.topic-get_together { --topic: light-dark(#7a3fa0, #d3aef0) }

/* Whatever is private has this color, and nothing that's public does. */
:root {
  --private: light-dark(#0f6b6b, #7fd6d0);
  --private-tint: color-mix(in srgb, var(--private) 12%, var(--card));
}
.card.private { border: 1px dashed var(--private) }
form.private { max-width: none; background: var(--private-tint) }
form.private button.primary { background: var(--private); border-color: var(--private); color: var(--card) }
.badge.private { background: var(--private-tint); color: var(--private) }
.conversation { overflow-wrap: anywhere }

main.narrow { max-width: 36rem }
.board { max-width: 68rem }
.with-aside { display: grid; grid-template-columns: minmax(0, 1fr); gap: 1.5rem; align-items: start }
@media (min-width: 56rem) {
  .with-aside { grid-template-columns: minmax(0, 1fr) var(--aside-width, 19rem) }
}
.pair { display: grid; grid-template-columns: 1fr 1fr; gap: 1rem; align-items: end }
label [role=combobox] { width: 100% }
/* The look cuts a list's small print to one line, and a path's dialog is drawn inside its row. */
.list dialog small { white-space: normal; overflow: visible }
