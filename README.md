# Word Down the Street

This is a neighborhood board where a post starts with the nearest homes on foot, and travels farther only when its readers pass it on. So news of a lost cat stays within a few blocks, while news of a burst water main can reach everyone.

A post first reaches a ring of 5 households. When 30% of them, rounded up, have pressed "Pass it on", it gains a second ring of 10, and that ring decides on a third of 15, and so on. Readers see a rough distance, and never the writer's address. They can answer in public or in private, mute a neighbor's messages, and ask for emails. Stewards keep the map of homes and paths, say who lives where, and can change the first ring's size and the percentage.

People choose their own names, and nobody checks them. A conversation warns when another resident has the same name, but a near likeness such as "Ann Lea" for "Ann Lee" isn't caught.

## Trying it
You need Stet, and Node 22.15 or later. Two people in different homes are enough for a post. This example has five, who are a writer, the smallest first ring of three, and one more for the second ring. You can play them all in one browser, and their email addresses needn't be real, since no mail is sent.

Start the server in this folder. The first build takes a few minutes, and the board starts empty. It saves in data/.

    ADMIN_EMAIL=you@example.com ADMIN_PASSWORD=a-long-password stet run

1. Open http://127.0.0.1:8080, and sign in as you@example.com with a-long-password.
2. Choose **Draw the map** and then **Add homes**. Enter "Elm Row" as the street and "1-5" as the house numbers, and choose **Add 5 homes**.
3. Choose **Ring sizes**, set the first ring to 3 households, and save. One press is now enough for a second ring.
4. On **People**, use **Choose a home** in your own row, pick 1 Elm Row, and save.
5. Use **Invite someone** four times, for Bo at 2 Elm Row, Cy at 3, Di at 4 and Ed at 5. Give them the emails bo@example.com, cy@example.com, di@example.com and ed@example.com.
6. Look in the terminal where the server is running, which prints each invitation instead of mailing it. Each has a link with `/reset#` in it. A home only counts once someone there has accepted, so open all four, and set the password a-long-password at each. Don't choose "Sign in with it" yet, which would sign you out.
7. Go back to http://127.0.0.1:8080, where you're still signed in. Choose **Write a post**, enter the headline "Lost cat", and choose **Post to 3 households**. It says "Reached 3 homes", which are numbers 2 to 4.
8. Sign out, and sign in as ed@example.com. His board says that nothing has reached his home.
9. Sign in as bo@example.com instead. His board has "Lost cat", so choose **Pass it on**.
10. Sign in as Ed again, and "Lost cat" is on his board. In your own account, it now says "Reached 4 homes".

People can also join by themselves, and wait for a steward to list them at a home. The code that they need is printed in the same terminal.

## What's proved, and what's only tested
[NOTES.md](NOTES.md) has the rules. The proofs are about the server, and cover calls that don't panic. They trust Stet's store, its graph library and its sign-in. Everything that the screens draw, what a mail says and the accounts are only tested.

**How a post spreads.** It's proved that a post starts with the nearest households by the shortest walk, and gains a ring only by a press. While anyone is left to reach, a household's first press from the outermost ring is counted, and adds one ring exactly if that makes enough. A household counts once, and only while the presser lives there. A settled or expired post goes no farther, and neither its writer nor the home that it came from can press. Presses that race or meet a crash are only tested, and so is pressing again after a ring has shrunk. That nobody is a resident before accepting is checked on every save.

**Who sees a post.** It's proved that for 30 days, a resident can open a post exactly if they wrote it or it has reached their home, and that it never skips a nearer home. A board has no other posts, and a post's saved place at a home never changes. Only its writer's card says how many homes it has reached, and that total is right. An unsigned post and its writer's replies have no name. It's only tested that a board leaves nothing out and is in order, and that an expired post is deleted.

**Hiding a post's home.** It's proved that a rough distance includes the true one, and that it and the number of presses needed fit three of the homes whose post would have come to that reader in the same way, or all of them if there are fewer (rule 6). That's proved of the calculation, and it's only tested that the calculation is given the right homes and that its answer goes to the right reader. It's also proved that a card shows just the distance that was saved for its reader's home, and that a post gains no distances and shows readers no count once a change to the map has been recorded. Recording every change is only tested. NOTES.md says what can still give a home away.

**Who can change what.** It's proved that only a steward changes the map, the ring sizes, who lives where or another's name, and that nobody posts, replies, sends a message, mutes or switches emails as someone else. Posts and messages are never reworded, and only its writer or a steward takes down a post or a reply early. Paths and people are only at listed homes, and no answer outlasts its post. Nobody gets past their limit of posts that are up, replies or messages, though the counting and the daily limit are only tested.

**Private conversations.** It's proved that someone can open a conversation exactly if they're one of its two people and can open its post, and that nobody else can add to it. Its reader is shown the writer's name only on a signed post, and the warning about a name is given exactly if another resident has the name that's shown. Neither person can change what the other has read or closed. It's only tested which names count as the same, that the lists are complete and in order, and when a message is accepted, becomes read or brings an email.

**Muting.** It's proved that a mute covers that conversation and your others that show the same person's name, and no more. It loses no message and reads none, and a muted conversation is never marked as unread. A message's email is sent only after a check that its conversation isn't muted. It's only tested that this check is given today's data, that a mute lasts, and that the total in the top bar is right.

**Secrets.** It's proved that a post or a conversation that you can't open is refused exactly as if it didn't exist, by each route that's listed in src/privacy.stet. The compiler checks that only the functions listed in src/main.stet can read a saved address or anyone's words. It's only tested that no other reply gives away a hidden post, a writer, a press, a conversation or a mute. Those tests don't compare how long a reply takes, and leave out what a steward could learn by changing the map.

## Working on it
`stet run --watch` rebuilds as you edit, and serves the page at http://127.0.0.1:8081. To check a change, run `stet prove --thorough` and `stet test --thorough --scripts`. If it could slow the server, also run `stet build` and `slow/open_boards.py tmp/main`, which takes up to ten minutes.

- src/rings.stet is the place to start, since it says how a post spreads. src/presses.stet says whose presses count, and src/spreading.stet what happens when a post comes to new homes.
- src/state.stet has what's saved, and src/state/ has its map and households. src/rules/ has the rules for changing it, in a file for each subject, and src/older_data.stet upgrades what earlier releases saved.
- src/access.stet says who may see what, and src/reach.stet and src/privacy.stet have the proofs about whole requests.
- src/clues.stet keeps a card from giving a home away, and src/deliveries.stet keeps each board's order.
- src/conversations.stet has the private answers and their mutes, and src/alerts.stet has the emails about posts and messages.
- The page is in site/src/, and the scenes that drive it are in src/screens/. src/board_model.tests and src/conversation_model.tests compare the server with plain models, and src/helpers/ has what the tests share.

The page uses Stet's look, data tables, zoomable frame, dialogs, menus, comboboxes, toasts and tooltips. It leaves out five parts that might have fitted:

- **uploads**, because a photo can record where it was taken, and this copy of Stet has nothing to remove that.
- **a data table** for Messages, because each row is one link in a fixed order, with no columns to sort or filter.
- **tabs**, because the topics filter one list, and don't each have a panel.
- **a Draft** in the form that moves someone, because its question about another steward's change quotes the home's id.
- **MultiSelect** for house numbers, because a run such as "2-40 even" is quicker to type than twenty chips.

## Putting it online
The board is meant for up to 1,000 households, among at most 3,000 listed homes, though nothing refuses more. At that size, with 5,000 conversations, it has to serve 300 open boards, take under a second for a post, a press or a message, and take under two for a change to a path.

An open board is worked out again every two seconds, and costs most when it's full of posts that have crossed the neighborhood. In slow/open_boards.py, 300 such boards have taken from 2.5 to 4 cores, depending on the map and the machine, so give it four. Taking down a post that had 999 conversations of 200 messages each took 3 s.

Private messages are saved unencrypted, so whoever can read the server's data or a backup can read them, and see who has ever muted whom. Any admin can demote or disable the others. Stet's pages are still experimental.

For a hosting service, run `stet release --verify --target x86_64-linux-gnu` and then `stet deploy docker`, which adds a Dockerfile and out/backup, and says what to do with them. Ship everything in out/, and give it these settings.
- HOST=0.0.0.0 serves other machines, and PORT is 8080 by default. HOSTS lists the names that people call it by, separated by commas, such as notes.example.com or a router's nas.lan or nas.fritz.box. The server refuses any other, apart from an address or a local name such as localhost.
- STET_BEHIND_PROXY=https says that a proxy in front of it handles TLS. With no proxy, as on a local network, set it to `none`. Passwords and cookies then travel unencrypted.
- DATA is the folder that it saves in, which has to be on a disk that lasts. After the first start, set DATA_THERE=1, so that it won't start empty if that disk is missing. Back it up with `out/backup --from FOLDER --to NEW_FOLDER`, and never with cp.
- ADMIN_EMAIL and ADMIN_PASSWORD add an admin. Use an address that's yours, since its mail can reset the password. If no admin can sign in, a new address adds another.
- SMTP is the mail relay's HOST:PORT, and SMTP_LOGIN is user:password@HOST if it needs a login. MAIL_FROM is the sender's address, and SITE_URL is where a mail's links lead.

Back up before upgrading, since an earlier release may not be able to read a later one's data. Older data opens with these differences:
- If it's from before the boards' order was saved, they keep the order that they had. But a post that a home had lost by then arrives as new if it comes back.
- If it's from before distances were saved, its posts say "In the neighborhood", and homes where people are only invited stop counting.
- If it's from the first release, which didn't save who pressed, its presses are dropped. Its posts keep their rings, and those households can press again.
