# Reviews

## 2027-01-08, of commit 9ae4f40
There's one bug, and it's a small one. The examples are set in Elm 1 to 12, a row with paths of 30 m and one resident in each home. The first ring is 5, and 30% is enough.

### Bug: after a path changes, the board isn't in the order that posts arrived
NOTES.md says: "The board is in the order that posts arrived at the reader's home, newest first." It goes wrong in both directions.

- **A post that has just arrived is buried.** Elm 1 posts "Burst main", which reaches 2 to 6. Elm 11 then writes 15 posts, which reach Elm 12. A steward adds a path of 30 m from 1 to 12, which brings "Burst main" to Elm 12 for the first time. It's the last to arrive, so it should be first on Elm 12's board. It was last, alone on page 2, and page 1 didn't change. A change to the map sends no email, so nothing tells Elm 12 of it.
- **An old post jumps to the top.** Elm 1 posts "Lost cat", and then Elm 5 posts "Sofa". Elm 2 and Elm 3 pass the cat on. Elm 6's board is "Sofa", "Lost cat". A steward corrects the path from 1 to 2 to 31 m. Elm 6 has had both posts all along, so the order should stay. It became "Lost cat", "Sofa".

### For the owner to decide
NOTES.md or README.md allows each of these, but each could hurt someone. All were seen in the built server.

1. **A correction of one meter can take away a post and a conversation.** Elm 6 answers Elm 1's lost cat in private, and a steward then corrects the path from 1 to 2 to 31 m. Elm 6's board and Messages are now empty. Elm 1's answer is still accepted, with no sign that Elm 6 can't read it. The last home in a post's reach is always right on its edge, so any lengthening of that walk does this.
2. **A post can be left up with nobody in charge able to remove it.** A steward at Elm 12 who tries to take down Elm 1's post is told that it hasn't reached them. Once Elm 1 is moved out of the neighborhood, they can't take it down either, and their neighbors can still read it and answer it. Stewards have to list themselves at a home that it has reached.
3. **An unsigned post can give its home away by arriving.** With two farms 2 km past Elm 12, the only new posts that reach one farm are the other's, and they're still labeled "A neighbor". Also, a reader who's moved into the post's home sees its card change to "From your home".
4. **A mute doesn't stop all of a pest's email.** Elm 2 mutes Elm 1 on a signed post, and answers an unsigned one of theirs. Elm 1's answer brings a count and an email, which is the open question in NOTES.md. Also, 20 posts by Elm 1 brought Elm 2 20 emails, and the limit is 100 a day. The only way to stop those also stops the emails about everyone else's posts and messages.
5. **Any change to the map ends the distances for a post's later rings.** After Elm 1 had posted, someone joined at a home that no path leads to. When the post was passed on, Elm 7 got "In the neighborhood". While people are still joining, that will be common.
6. **A ring can wait for someone who can't press.** At 100%, Elm 1 posts, and is then moved into Elm 4 alone. The other four households press, and it stays at 4 of 5.

### What was tried, and found to work
- **A separate model,** written for this review, against the built server and a mail relay on the same machine. Twelve drawn towns each had 600 steps of posting, pressing, moving, changing paths, writing, reading, closing, muting and killing the server. Who had which post, writers' counts, unread marks, mutes and every email agreed. It didn't compare the board's order.
- **Strangers and races:** visitors, newcomers, other readers, requests from another site, and a steward inviting over or withdrawing other people's accounts. Five housemates pressing at once, 130 messages from 16 callers, 300 posts from 8, and two admins disabling each other.
- **Odd input:** blank, invisible and longest text, extreme page numbers and read counts, and odd runs of house numbers.
- **Mail and time:** a mailbox that's always full, and a relay that's down through a mute, an unmute and a restart. In a scene, a conversation at 719 and 721 hours, and a mute that outlasts it.
- **Damaged data:** an emptied or overwritten file stops the server. One that's cut in half loses its later changes, and the log says that it was cut.
- **The page in Chromium:** double clicks, half-typed messages through Back and Forward and a closing, and 301 conversations on a phone's screen.
- **Size:** 1,000 households, over 1,000 posts and 5,005 conversations, with 300 boards following changes as the real page does, which slow/open_boards.py doesn't. It took about one core, the slowest press took 0.1 s, and a message reached an open conversation within 0.7 s.

## 2027-01-08, second review, of commit d1a419e
The code is as it was for the review above, whose bug is still there. This one looked at the stewards' screens, accounts, upgrades and maps with many empty homes. It found two small bugs, both in the page. The examples are in the same Elm 1 to 12.

### Bug: a message is marked as read without having been shown
NOTES.md says: "A message is read once its conversation's screen has shown it."

Elm 2 sends Elm 1 ten short messages. Elm 1 opens the conversation in a window of 1280 by 900, and scrolls up to the first one. Elm 2 then sends "Found him, come now", and Elm 1 goes to Messages without scrolling down.

That message was never in view, so the conversation should be marked "Unread", and the count should be 1. There was no mark and no count. The message had been added out of sight, below the edge of the list, and nothing on the screen said that it had come. Emails are off by default, so nothing tells Elm 1 of it.

### Bug: a steward is shown a home's id in place of its address
On People, a steward opens "Where does Elm 10 live?" and picks 11 Elm. Another steward moves that person to 9 Elm, and the first then presses Save.

The save is rightly stopped, and asks "Keep mine" or "Use theirs". To choose, the steward has to be told that it changed to 9 Elm. It said: "This changed to “06648fe6670cb89c355e56b16c667af8” while you were editing." Nothing wrong was saved.

### For the owner to decide
All of these were seen in the built server, and none is in the list above.

1. **A reader can pass as another neighbor in private.** Elm 1 asks for a cat sitter, and Elm 2 answers. Elm 6 takes Elm 2's name, and asks "Where is the key?" Elm 1's Messages has two conversations with the same name and headline, and nothing says which is the real one. NOTES.md allows equal names, but this is where people give out their address.
2. **Two cards compared can give the exact home.** Add Oak 1 to 8, leading off Elm 6, with paths of 30 m. Elm 3 and Elm 6 are both in the first ring of Elm 1, 2, 4 and 5. Only Elm 4's post says "Within 100 m" with no count at Elm 3, and "Within 250 m" with 3 presses needed at Elm 6. NOTES.md accepts this for someone who moves, but two neighbors only have to show each other their phones.
3. **Someone who loses a post can't remove their reply.** Elm 5 replies to Elm 1's post with a phone number, and is moved to Elm 12. Removing the reply is refused, and the post's readers still have it. The post's writer can't remove it either, so it takes a steward whom the post has reached.
4. **The limit of 1,000 households doesn't count empty homes, but they slow the server too.** These runs had 1,000 households, four cores, and 300 full boards that asked as slow/open_boards.py does. With 5,000 homes listed, it took 3.1 cores and answered every request. With 10,000, it refused 40% of them with a 503. Posts and presses took under 0.6 s on both maps.
5. **Inviting an address that's already invited replaces the first invitation, with no warning.** A steward invites Ann to Elm 3, and then by mistake gives her email address for Bo at Elm 9. Ann leaves the list, and the account for her address is now Bo's, at Elm 9.
6. **Upgrading from the first version drops the presses toward a post's next ring.** Data saved by commit bba272b went from 1 of 2 presses to 0 of 2. Commit 172f67a means it to, but README.md's paragraph on upgrading doesn't say so.
7. **"5A Ash" and "5 A Ash" can both be listed,** though NOTES.md says that no address is listed twice, "whatever its capitals and spaces". Ignoring every space would also make "1 23rd St" the same as "12 3rd St", so it may be the sentence that should change.

### What was tried, and found to work
- **The stewards' screens in Chromium:** half-typed and removed homes in the pickers, rows that move under an open menu, Back while a removal is being confirmed, and being demoted or disabled with a dialog open. Map and People opened within 3 s with 10,000 homes.
- **Residents' screens:** a shared computer with drafts and a second tab, losing a post and getting it back while typing, bad addresses, and 600 of the longest replies. A click or a tap on a "Pass it on" that a new post had just moved was refused at up to 0.6 s, and taken for the new post at 1 s.
- **Accounts and mail:** accented, international and mixed-case addresses through a relay on the same machine, an address that it refuses, and SITE_URL with and without a slash. An invitation that has expired and is sent again, and ADMIN_EMAIL set to a resident, an invitee and a disabled admin.
- **Upgrades:** data from commits bba272b, 1d08d31 and da53bdb, each left by a kill, with a press, a reply, an open invitation and, in the last, a conversation. Only the presses in item 6 were lost.
- **Repeats:** a reply and a row of homes were each saved once, when the request or its answer was lost or repeated and the server was killed.
- **Deleting:** a message's words stayed in the data folder when its post was taken down, and were gone after a restart. Stet's store says that it erases them within a day.

A release, the Dockerfile and out/backup weren't tried.
