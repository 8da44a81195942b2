# Word Down the Street

A neighborhood board where a post starts with the nearest homes on foot, and travels farther only when its readers pass it on. Residents write posts, answer them in public or in private, mute a neighbor's messages, and can ask for an email when a post or a private message arrives. Stewards keep the map of homes and paths, and say who lives where.

The first ring is 5 households, the second 10, the third 15 and so on, and 30% of a ring, rounded up, is enough to add the next. Stewards can change both numbers.

People choose their own names, and nobody checks them. A conversation warns when another resident has the same one, ignoring capitals and extra spaces, but a near likeness such as "Ann Lea" for "Ann Lee" isn't caught.

## Starting it
It needs Stet, and Node 22.15 or later.

    ADMIN_EMAIL=you@example.com ADMIN_PASSWORD=a-long-password stet run --watch

Sign in at http://127.0.0.1:8081, add a street on the Map screen, and give people their homes on the People screen. They can be invited, or join and wait to be listed. A home counts once someone there has accepted or joined. `stet run` prints each mail instead of sending it. Any admin can demote or disable the others.

To check a change, run `stet prove --thorough` and `stet test --thorough --scripts`. If it could slow the server, also run `stet build` and `slow/open_boards.py tmp/main`, which takes a few minutes.

## What's proved, and what's only tested
[NOTES.md](NOTES.md) has the rules. The proofs are about the server, and cover calls that don't panic. They trust Stet's store, its graph library and its sign-in. These are proved, apart from the parts that say otherwise.

How a post spreads:

- A walk is the shortest along the listed paths, and a household is a home with a resident. That nobody is made a resident before accepting their invitation is checked on every save.
- A post starts with one ring of the nearest households. After that, it gains a ring only by a press. A press counts for the presser's own household, and only while they live there. Pressing again adds nothing to the count.
- While there's someone left to reach, a household's first press from the outermost ring is counted, and adds one ring exactly when enough of that ring have pressed. That pressing again sends a post on, once its ring has shrunk, is only tested.
- A settled or expired post gains no ring, and neither its writer nor the home that it came from can press.

Who sees a post:

- For 30 days, a resident can open a post exactly if they wrote it or it has reached their home. If it has reached a home, everyone who lives nearer to where it was written can open it too.
- A board has only posts that its reader can open. That it leaves none out is only tested.
- Once a post has been given its place at a home, nothing changes that place while the post is there. That it's given one when it first reaches the home, and that a board is sorted by those places, are only tested.
- Only the writer's card says how many homes a post has reached. That's the number of households within its reach, apart from the one that it came from. How they're split among the rings is only tested.
- An unsigned post's card has no name on it, and nor do its writer's replies.
- Asking for a post that you can't open is refused exactly as if it didn't exist, whatever you try to do with it. So is asking for a conversation that you can't open. That covers today's nine routes for a post and five for a conversation, and a new one has to be added to src/privacy.stet.

How a card hides a post's home:

- A rough distance includes the true one, and fits at least three of the reader's neighbors, if they have that many.
- Take the homes whose post would have come to a reader in the same way (rule 6). At least three of them give the same rough distance and the same number of presses needed, or all of them if there are fewer. There may be just one, and then the post's arrival gives its home away.
- A reader's card has the distance that was saved for their home, or none if none was. A saved distance never changes.
- Once the server has recorded a change to the paths or the households, an earlier post gains no more distances, and tells no reader how many presses it needs. That it records every such change, and nothing else, is only tested.

The first two are proved of the calculation alone. It's only tested that it's given the right homes and walks, that its answer is saved for the right reader, and that a card's count of presses comes from that answer.

Who can change what:

- Only a steward can change the map, the ring sizes, who lives where or someone else's name.
- Nobody can post, reply, claim an address or switch emails as someone else. Nobody can post from another home, misdate or reword a post, or settle someone else's.
- Only its writer or a steward can remove a post early, or a reply while its post is there. No reply, conversation or message outlasts its post.
- Paths, residents and invited people are only ever at listed homes, and a home can't be removed from under them.
- Nobody gets past their limit of posts that are up, replies to a post, or messages in a conversation. Counting those, and the limit on posts in a day, are only tested.

Private conversations:

- Someone can open a conversation exactly if they're one of its two people and can open its post. Messages and a post's screen list no others. That those lists leave none out, their order and which have something unread are only tested.
- A post's writer is shown the reader's name. The reader is shown the writer's only if the post is signed.
- A conversation is marked as having a shared name exactly if it shows a name that another resident has, wherever they live. So "A neighbor" on an unsigned post never is. Which names count as the same, and that the screens draw the mark, are only tested.
- Only a reader can start a conversation, and only its two people can add to it or change it, while they can open its post. Neither can change what the other has read or closed.
- Nobody can send a message as someone else, misdate or change one, remove one while its post is there, or add one to a closed conversation. Telling that a conversation is closed, and accepting a good message, are only tested.

Muting:

- Muting or unmuting applies to that conversation, to your others that show the same person's name, and to no more. So where you've answered an unsigned post, no mute carries in or out.
- It removes no message, and changes nothing that's been read or closed. Nobody can mute or unmute for someone else. That a mute is accepted, and lasts until it's undone, are only tested.
- A conversation is marked as muted exactly if you've muted it, and is then never marked as unread. The total in the top bar is only tested.
- An email about a message is sent only after a check that its conversation isn't muted. That the check is given today's data, and that an email stays dropped after unmuting, are only tested.

The compiler checks that only the functions listed in src/main.stet can read a saved address, or the words of a post, a reply or a private message. The only one that gives a resident a home's address is proved to give their own. The only one that gives messages is proved to give them to one of their two people, who can open the post.

These are only tested:

- That a whole card, as it first appears, fits three of the homes that could have sent it, and that its distance and count still do after households come and go. That's tried from every home of generated maps. NOTES.md says what can still give a home away.
- That no other route or count tells of a hidden post, who wrote an unsigned one, who pressed, who gets emails, that two people have talked, whom someone has muted, where a namesake lives, or that the other has read a message or lost the post. Each is played on one street with two different secrets, and every route's replies are compared. The tests leave out a steward's edits to the paths or to who lives where, if those would tell, and never compare how long a reply takes.
- That every board has the same cards as a plain model's, in the same order, while people post, press and move, and paths change. Also that older data opens in the order that it had.
- That everyone's conversations, unread counts and mail agree with a plain model while people write, read, close, mute, move and change their names. Also that first messages sent at once make one conversation, and that a message is sent once if its reply is lost.
- That a message which arrives out of sight stays unread until the end of its list is in view. That's tried in Chromium.
- That an invitation changes nobody who is already listed, and that a form says in words what someone else has changed.
- That the rings have just the homes where someone can sign in, and that a writer is told when their post has no readers left.
- That a press lasts and counts once, including when several come at once, a reply is lost or the server crashes, and that an expired post is deleted.
- That a rough distance is narrow where it safely can be, what the screens show, who is mailed and what a mail says, and the accounts.

## Reading the code
Start with src/rings.stet, which is how a post spreads. src/state.stet has what's saved and the rules for changing it, and src/access.stet says who may see what. src/clues.stet keeps a card from giving a home away, src/deliveries.stet keeps each board's order, src/conversations.stet has the private answers and their mutes, and src/reach.stet and src/privacy.stet have the proofs about whole requests. The page is in site/src/, and the scenes that drive it are in src/screens/.

The page uses Stet's look, data tables, zoomable frame, dialogs, menus, comboboxes, toasts and tooltips. It leaves out five parts that might have fitted:

- **uploads**, because a photo can record where it was taken, and this copy of Stet has nothing to remove that.
- **a data table** for Messages, because each row is one link in a fixed order, with no columns to sort or filter.
- **tabs**, because the topics filter one list, and don't each have a panel.
- **a Draft** in the form that moves someone, because its question about another steward's change quotes the home's id.
- **MultiSelect** for house numbers, because a run such as "2-40 even" is quicker to type than twenty chips.

## Putting it online
Stet's pages are experimental, and `stet doc KNOWN.pages` lists their known bugs.

An open board is worked out again every two seconds, and costs most when it's full of posts that have crossed the neighborhood. The board is meant for up to 1,000 households, among at most 3,000 listed homes, though nothing refuses more. At that size, with 5,000 conversations, it has to serve 300 open boards, take under a second for a post, a press or a message, and take under two for a change to a path. Those boards took two to three cores, so give it four. The slowest message took 0.05 s, the slowest press 0.25 s, and the slowest post, which reached every home at once, 0.4 s. Among 3,000 homes, a new path that brought 3,000 posts to 2,000 of them took 0.5 s. Taking down a post that had 999 conversations of 200 messages each took 3 s.

Private messages are saved unencrypted, so whoever can read the server's data or a backup can read them, and see who has ever muted whom.

Back up before upgrading, since an earlier release can't read this one's data. In data from before distances were saved, readers see "In the neighborhood", and homes that are only invited stop counting. Data from before the boards' order was saved opens in the order that it had, but a post that a home had lost by then arrives as new if it comes back. Upgrading the oldest data, which didn't save who pressed, drops its presses. Its posts keep their rings, and those households can press again.

For a hosting service, run `stet release --verify --target x86_64-linux-gnu` and then `stet deploy docker`, which adds a Dockerfile and out/backup. Ship everything in out/, and give it these settings. `stet doc DEPLOY BACKUPS` has the rest.
- HOST=0.0.0.0 serves other machines, and PORT is 8080 by default. HOSTS lists the names that people call it by, separated by commas, such as notes.example.com or a router's nas.lan or nas.fritz.box. The server refuses any other, apart from an address or a local name such as localhost.
- STET_BEHIND_PROXY=https says that a proxy in front of it handles TLS. With no proxy, as on a local network, set it to `none`. Passwords and cookies then travel unencrypted.
- DATA is the folder that it saves in, which has to be on a disk that lasts. After the first start, set DATA_THERE=1, so that it won't start empty if that disk is missing. Back it up with `out/backup --from FOLDER --to NEW_FOLDER`, and never with cp.
- ADMIN_EMAIL and ADMIN_PASSWORD add an admin. Use an address that's yours, since its mail can reset the password. If no admin can sign in, a new address adds another.
- SMTP is the mail relay's HOST:PORT, and SMTP_LOGIN is user:password@HOST if it needs a login. MAIL_FROM is the sender's address, and SITE_URL is where a mail's links lead.
