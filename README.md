# Word Down the Street

A neighborhood board where a post starts with the nearest homes on foot, and travels farther only when its readers pass it on. Residents write posts, reply to them, and can ask for an email when one arrives. Stewards keep the map of homes and paths, and say who lives where.

## Starting it
It needs Stet, and Node 22.15 or later.

    ADMIN_EMAIL=you@example.com ADMIN_PASSWORD=a-long-password stet run --watch

Sign in at http://127.0.0.1:8081, add a street on the Map screen, and give people their homes on the People screen. They can be invited, or join and wait to be listed. `stet run` prints each mail instead of sending it. Any admin can demote or disable the others.

To check a change, run `stet prove --thorough` and `stet test --thorough --scripts`.

## What's proved, and what's only tested
[NOTES.md](NOTES.md) has the rules, and the questions that the brief leaves open. Given the walks between households, these are proved:

- A post starts with one ring of the nearest households, and never reaches a farther home while skipping a nearer one.
- After that, a post gains a ring only by a press. A press counts for the presser's own household, and pressing again adds nothing to the count.
- A press from the outermost ring adds one ring exactly when enough of that ring have pressed and there's someone left to reach. A settled or expired post gains none.
- The only function that opens a post's words does so just for its writer and the homes that it has reached, until it expires. Only the writer's copy of a post has the sizes of its rings.
- A rough distance includes the true one, and fits at least three of the reader's neighbors, if they have that many.
- The writer's replies to an unsigned post have no name on them.
- No mutation lets anyone but a steward change the map, the ring sizes or who lives where. None lets someone post or reply as someone else, post from another home, reword a post or settle another's. Only its writer or a steward can remove a post early, or a reply while its post is there.

The compiler checks that only the functions listed in src/main.stet can read a saved address, post or reply. Every save is checked for a path, a resident or a reply that has lost its home or its post.

These are only tested:

- Working out the walks from the paths, which homes are lived in, which ring a distance falls in, and when a post expires. The walks and the rings are compared with plain models on generated maps.
- That no route tells a resident about a post that hasn't reached them, or which of two nearby homes a post came from. A steward who redraws the map could work that out, as NOTES.md explains.
- That a press is saved, including when several come at once, a reply is lost or the server crashes.
- What the screens show, including that the board lists each post that has arrived, and the emails and accounts.

## Reading the code
Start with src/rings.stet, which is how a post spreads. src/state.stet has what's saved and the rules for changing it, and src/access.stet says who may see what. The page is in site/src/, and the scenes that drive it are in src/screens/.

The page uses Stet's look, data tables, zoomable frame, dialogs, menus, comboboxes, toasts and tooltips. It leaves out three parts that might have fitted:

- **uploads**, because a photo can record where it was taken, and this copy of Stet has nothing to remove that.
- **tabs**, because the topics filter one list, and don't each have a panel.
- **MultiSelect** for house numbers, because a run such as "2-40 even" is quicker to type than twenty chips.

## Putting it online
Stet's pages are experimental, and `stet doc KNOWN.pages` lists their known bugs.

For a hosting service, run `stet release --verify --target x86_64-linux-gnu` and then `stet deploy docker`, which adds a Dockerfile and out/backup. Ship everything in out/, and give it these settings. `stet doc DEPLOY BACKUPS` has the rest.
- HOST=0.0.0.0 serves other machines, and PORT is 8080 by default. HOSTS lists the names that people call it by, separated by commas, such as notes.example.com or a router's nas.lan or nas.fritz.box. The server refuses any other, apart from an address or a local name such as localhost.
- STET_BEHIND_PROXY=https says that a proxy in front of it handles TLS. With no proxy, as on a local network, set it to `none`. Passwords and cookies then travel unencrypted.
- DATA is the folder that it saves in, which has to be on a disk that lasts. After the first start, set DATA_THERE=1, so that it won't start empty if that disk is missing. Back it up with `out/backup --from FOLDER --to NEW_FOLDER`, and never with cp.
- ADMIN_EMAIL and ADMIN_PASSWORD add an admin. Use an address that's yours, since its mail can reset the password. If no admin can sign in, a new address adds another.
- SMTP is the mail relay's HOST:PORT, and SMTP_LOGIN is user:password@HOST if it needs a login. MAIL_FROM is the sender's address, and SITE_URL is where a mail's links lead.
