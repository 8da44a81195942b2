# Notes

## Open questions
None.

## Rules that always hold
Who may see and do what:
- A **visitor** can only join, sign in or reset a password.
- A **newcomer** has an account and no home. They can tell the stewards where they live, and see no posts.
- A **resident** is someone whom a steward has listed at a home, and who has accepted their invitation or joined by themselves. They can write posts, and read, answer and pass on those that have reached their home. They can answer with a reply or in private. The only address that they see is their own.
- A **steward** lists the homes, their residents and the paths, and sets the size of the rings. Nobody else can. On the board they see what any resident of their home would, so they can't take down a post that hasn't reached them.
- An **admin** is a steward who can also give out roles.

From the brief:
1. A post starts with the households that are the shortest walk from its writer's home.
2. A post never reaches a farther home while skipping a nearer one. Homes that are equally far get it together.
3. A post gains a ring only when enough households in its outermost ring have passed it on, and then it gains just one.
4. Each household counts once, however many of its members press, and even if they press at once or move house. A home counts only if someone who lives there now has pressed.
5. Residents see only the posts that have reached their home, and those that they wrote.
6. Nobody is shown the address that a post came from, though whoever lives there knows that it came from home. Other readers get a rough distance, which is never so exact that fewer than three households fit it, unless the reader has fewer than three neighbors. Nor is it enough to count homes that couldn't have sent the post: its card has to fit three of the homes whose post would have come to that reader in the same way, or all of them if there are fewer. "In the same way" means in the same ring, and likewise with or without anyone left to reach. However people move and paths change, a card's distance and count never give its home away.
7. Only a post's writer sees how many homes it has reached, though a reader may work out the size of their own ring.

Of our own:

8. Nobody posts, replies or passes a post on in someone else's name, or from a home that isn't theirs. Neither its writer nor anyone in the home that it came from can pass it on.
9. A post's words never change, so nobody has passed on something that they didn't read.
10. Only its writer can mark a post as settled. Only its writer or a steward can take down a post or a reply.
11. A post that's settled or 30 days old travels no farther.
12. Every path joins two listed homes, and everyone who is given a home is given one that's listed.
13. No ring waits for a home where nobody can sign in. A household is a home with at least one resident, so one that's empty, or whose people are only invited, is in no ring and no count, and isn't among the homes that a card must fit. Walks still lead past it.

Of private conversations:

14. Only its two people can read a conversation, add to it, or learn that it exists. Housemates, stewards and admins are refused it exactly as one that doesn't exist.
15. Apart from what its writer types, no conversation tells who wrote an unsigned post, or where they live. No warning about a name tells who wrote one either, or where anyone lives.
16. Nobody sees a conversation while they can't open its post.
17. A mute keeps a conversation out of the count of whoever muted it and sends them no email about it, and does nothing else. It loses no message, and marks none as read. Nobody else can tell whom someone has muted, or mute or unmute for them.
    - Either person can mute the other from a conversation's screen, even if it's closed. That covers all of their conversations that show that person's name, on old posts and new ones, whoever started them, and "Unmute" in any of those undoes it in all. Doing either twice is the same as once.
    - Such a mute goes with the two people, whatever their names or homes, and outlasts the post. There's no list of mutes, so one can only be undone from a conversation that it covers.
    - A reader's conversation with the writer of an unsigned post is muted by itself, until that post goes. No mute carries into it or out of it, even between two unsigned posts, and its screen says so, whoever the writer is. So someone you've muted can still bring you an email, if you answer an unsigned post of theirs.
    - A muted conversation keeps its place in the lists, marked "Muted" and never "Unread". Both people can still read it, add to it and close it.
    - Muting drops any email that's been held up for those conversations, even if they're unmuted before it could be sent. One that the relay is already taking may still arrive.
    - After unmuting, the messages that haven't been read are counted. They bring no email, and nor does the conversation until they've been read.
18. A message stays unread until its reader has come to the end of its list, with the last message in the window of a tab that isn't hidden. That's so in a muted conversation too.
    - The list opens at its end. A message that arrives out of sight moves nothing, and the screen offers "New message", which goes to the end. So does sending a message, though sending doesn't itself make anything read.
    - One's own messages are never unread, and nobody is told what the other has read.

Of the board's order:

19. A board is in the order that posts first reached the reader's home, newest first, whether or not anyone lived there or looked. So no change to the map reorders two posts that a home already had, even if the home loses one and gets it back.
    - Of posts that arrive together, the last written is first.
    - A writer who has moved to a home that their post has never reached has it in the place of when it was written, until it does reach that home.

## Other rules that people will notice
Homes and people:
- No address is listed twice. Addresses are compared ignoring capitals and extra spaces, so "5A Ash" and "5 A Ash" are different. A steward adds up to 200 homes at a time.
- A path is from 1 m to 50 km long, and can be walked both ways. A home that no path leads to gets no posts. Where a home is drawn on the stewards' map makes no difference to any walk.
- A home can't be removed while anyone lives there or is invited there, and takes its paths with it.
- Until someone accepts their invitation, stewards see them at their home, which is marked "Invited" and isn't counted as lived in. They then get each post whose reach covers it, as someone who moves in does.
- An email address that's already invited can't be invited for anyone else, whatever its capitals, and even if its link has expired. The form says whose it is, nothing changes and no mail goes. "Invite again" sends that person a new link, and withdrawing frees the address.
- Disabling someone moves them out, and ends an invitation that they haven't used.
- If another steward moves someone while the form for their home is being filled in, it says where to, or that they now have no home. Nothing is saved until "Keep mine" or "Use theirs" is chosen.

Posts and replies:
- A post is refused until a path leads to a neighbor who has joined.
- A post is from "A neighbor" unless its writer chooses to sign it. Its form always says: "Close neighbors may still guess who wrote it, and a steward could find out."
- Replies travel with their post and have their writer's name, except that the writer of an unsigned post stays unnamed. Their newest reply is shown on the board as an update.
- A writer can reopen a settled post, and people can still reply to one.
- One person can have 100 posts up at a time, and 100 replies on each post. They can try to post 100 times a day, and that count starts again if the server does.
- A post is deleted 30 days after it was written, and its replies and conversations go whenever it does. The question before taking a post down says that its conversations will go, whether or not it has any.
- Someone who has no home can't open or take down even their own posts, and someone who has lost a post can't remove their reply to it.

Rings and presses:
- A post keeps the ring sizes and the percentage that were set when it was written.
- A post's reach is a walking distance, so who has it and who can press go by today's map. A new household inside that distance gets it at once, and a home that a corrected path puts outside it loses it.
- A post stays centered on the home that it was written from, even if its writer moves. Whoever lives there sees it as "From your home", and they're the household that can't pass it on. If that home is removed, only the writer still sees it.
- A press can't be taken back, and nobody is shown who pressed. It counts while that person lives at the home that they pressed from. If they move, both they and whoever is left there can press again.
- Only a press widens a post. If a ring shrinks until those who have pressed are enough, any household in it can press, even again, to send the post on. If it empties, the ring before it takes over.
- A ring counts a writer who has moved into it alone, though they can't press. So a ring that needs every household, as at 100%, then waits until someone else lives there.
- While an unsettled post reaches no other household, its writer's card and screen say so in place of its counts, and tell them to write it again. That includes a post whose only reached home is one that the writer has since moved into alone.

What a card tells a reader:
- The outermost ring is told how many more households are needed, unless that number could give a home away. Then it's left off for all the homes that the post might be from.
- A *change* is a path being added, removed or given another length, or a home becoming or ceasing to be a household, anywhere on the map, even if it's later undone. For a post that was written before a change:
  - A home that already had the post keeps the distance that its card had, whether or not anyone had looked, and whoever lives there now. That's so even if it loses the post and gets it back, or the walk is no longer that long.
  - A home that first gets it afterward, in whatever way, sees "In the neighborhood".
  - No reader is told how many more presses are needed. Its writer still is.
- A post's arrival alone may point to a home, as with two farms past the end of a street. So may its leaving after a change, whose turn it is to press, who replies, and "This has reached every home that it can".
- Someone who moves sees their new home's distance on an earlier post. Each card hides the post's home, but two cards compared may tell more than one, or even the exact home. That's so for two neighbors' cards too.
- Stewards are trusted. By listing themselves at a home, moving people or redrawing paths, they could find where a post came from or who pressed, and nobody is told.

Private conversations:
- Anyone who can open a post, except its writer, can answer it in private, even if it's settled or they live with the writer. Their first message starts their one conversation on that post, with its writer.
- A message isn't blank, has up to 1,000 characters, and can't be changed or removed. Each person can send 100 in a conversation. Messages are shown oldest first with their times, and an open screen gets a new one within about two seconds.
- The writer sees the reader's name, and no address or distance. The reader sees "A neighbor" unless the post is signed. The form tells each what the other will see, and is never on the same screen as the form for a reply.
- "Messages" counts one's conversations that have something unread, and lists them all, latest message first, each with its post's headline and the other's name. On its post's screen, a conversation is headed with just the name. Someone who has no home has none.
- While another resident has the name that a conversation shows, ignoring capitals and extra spaces, it says "Someone else has this name", in both lists and on its screen. That resident may live anywhere, and may be whoever is looking. Newcomers and people who are only invited don't count. "A neighbor" on an unsigned post never has the mark.
- Either person can close a conversation, and undo only their own closing. While either has it closed, both can read it and see that it's closed, and neither can add to it.
- Someone who loses a post gets its conversations back whole if the post comes back. The other person isn't told, and can still write, but no email about what they write meanwhile is ever sent.

Emails:
- Emails are off until someone asks for them, and one switch covers posts and private messages. One that's been held up is dropped if they switch emails off, or can no longer open its post or conversation.
- One is sent when a new ring takes in their home, but not when a change to the map does. It has the topic and a link, and none of the post's words.
- One is sent when a message takes a conversation from nothing unread to something unread, even if its screen is open. It has a link, and no name, topic, headline or message.
