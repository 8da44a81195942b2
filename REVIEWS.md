# Reviews

## 2027-01-08, of commit 9ae4f40
There's one bug, and it's a small one. The examples are set in Elm 1 to 12, a row with paths of 30 m and one resident in each home. The first ring is 5, and 30% is enough.

### Bug: after a path changes, the board isn't in the order that posts arrived
NOTES.md says: "The board is in the order that posts arrived at the reader's home, newest first." It goes wrong in both directions.

- **A post that has just arrived is buried.** Elm 1 posts "Burst main", which reaches 2 to 6. Elm 11 then writes 15 posts, which reach Elm 12. A steward adds a path of 30 m from 1 to 12, which brings "Burst main" to Elm 12 for the first time. It's the last to arrive, so it should be first on Elm 12's board. It was last, alone on page 2, and page 1 didn't change. A change to the map sends no email, so nothing tells Elm 12 of it.
- **An old post jumps to the top.** Elm 1 posts "Lost cat", and then Elm 5 posts "Sofa". Elm 2 and Elm 3 pass the cat on. Elm 6's board is "Sofa", "Lost cat". A steward corrects the path from 1 to 2 to 31 m. Elm 6 has had both posts all along, so the order should stay. It became "Lost cat", "Sofa".

### For the owner to decide
NOTES.md or README.md allows each of these, but each could hurt someone. All were seen in the built server.

1. **A correction of one meter can take away a post and a conversation.** Elm 6 answers Elm 1's lost cat in private, and a steward then corrects the path from 1 to 2 to 31 m. Elm 6's board and Messages are now empty. Elm 1's answer is still accepted, with no sign that Elm 6 can't read it. The last home in a post's reach is always right on its edge, so any lengthening of that walk does this.
2. **A post can be left up with nobody in charge able to remove it.** A steward at Elm 12 who tries to take down Elm 1's post is told that it hasn't reached them. Once Elm 1 is moved out of the neighborhood, they can't take it down either, and their neighbors can still read it and answer it. Stewards have to list themselves at a home that it has reached.
3. **An unsigned post can give its home away by arriving.** With two farms 2 km past Elm 12, the only new posts that reach one farm are the other's, and they're still labeled "A neighbor". Also, a reader who's moved into the post's home sees its card change to "From your home".
4. **A mute doesn't stop all of a pest's email.** Elm 2 mutes Elm 1 on a signed post, and answers an unsigned one of theirs. Elm 1's answer brings a count and an email, which is the open question in NOTES.md. Also, 20 posts by Elm 1 brought Elm 2 20 emails, and the limit is 100 a day. The only way to stop those also stops the emails about everyone else's posts and messages.
5. **Any change to the map ends the distances for a post's later rings.** After Elm 1 had posted, someone joined at a home that no path leads to. When the post was passed on, Elm 7 got "In the neighborhood". While people are still joining, that will be common.
6. **A ring can wait for someone who can't press.** At 100%, Elm 1 posts, and is then moved into Elm 4 alone. The other four households press, and it stays at 4 of 5.

### What was tried, and found to work
- **A separate model,** written for this review, against the built server and a mail relay on the same machine. Twelve drawn towns each had 600 steps of posting, pressing, moving, changing paths, writing, reading, closing, muting and killing the server. Who had which post, writers' counts, unread marks, mutes and every email agreed. It didn't compare the board's order.
- **Strangers and races:** visitors, newcomers, other readers, requests from another site, and a steward inviting over or withdrawing other people's accounts. Five housemates pressing at once, 130 messages from 16 callers, 300 posts from 8, and two admins disabling each other.
- **Odd input:** blank, invisible and longest text, extreme page numbers and read counts, and odd runs of house numbers.
- **Mail and time:** a mailbox that's always full, and a relay that's down through a mute, an unmute and a restart. In a scene, a conversation at 719 and 721 hours, and a mute that outlasts it.
- **Damaged data:** an emptied or overwritten file stops the server. One that's cut in half loses its later changes, and the log says that it was cut.
- **The page in Chromium:** double clicks, half-typed messages through Back and Forward and a closing, and 301 conversations on a phone's screen.
- **Size:** 1,000 households, over 1,000 posts and 5,005 conversations, with 300 boards following changes as the real page does, which slow/open_boards.py doesn't. It took about one core, the slowest press took 0.1 s, and a message reached an open conversation within 0.7 s.
