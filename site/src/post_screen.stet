// One post with its replies, and for its writer, how far it has come.
import icons { Icon }
import router
import widgets/dialog
import widgets/toasts
import ../../src/board { Card, Reach }
import ./conversation_list { PostConversations }
import ./layout { Shell }
import ./post_card { PostCard }
import ./reply_thread { ReplyThread }
import ./ring_drawing { RingDrawing }
import ./wording
import ../../src/conversations
import ../../src/replies
import ../../src/posts

view PostScreen(id: Text) at "/posts/{id}" in Shell {
  live card = await Server.board.one(id)
  live thread = await Server.replies.list(id)
  live summaries = await Server.conversations.on_post(id)

  <title>{@card.headline}</title>
  <main class="flow board">
    <div class="row">
      <a class="button ghost" href="/"><Icon name={icons.arrow_left}/>"Back to the board"</a>
    </div>
    <div class="with-aside">
      <div class="stack">
        <PostCard card={@card} is_open={true}/>
        <PostConversations card={@card} summaries={@summaries}/>
        <ReplyThread card={@card} thread={@thread}/>
      </div>
      <aside class="card stack">
        if @card.standing is :writer(reach) {
          <WriterPanel card={@card} reach={reach}/>
        } else {
          <h2>"Why you're seeing this"</h2>
          <p class="muted">
            "A post starts with the homes nearest to its writer, and goes farther only when its readers pass it on. This one has come as far as yours."
          </p>
        }
        if @card.may_take_down {
          <button class="ghost" on.click={take_down(id)}>
            <Icon name={icons.trash}/>"Take down"
          </button>
        }
      </aside>
    </div>
  </main>
}

view WriterPanel(card: Card, reach: Reach) {
  if reach.has_readers or card.is_settled {
    <h2>"{wording.homes(reach.rings.sum())} reached"</h2>
    <RingDrawing rings={reach.rings} reached={reach.rings.size}/>
  } else {
    <h2>"No readers"</h2>
  }
  if card.is_settled {
    <p>"You've marked this as settled, so it goes no farther."</p>
  } else if not reach.has_readers {
    <p>{wording.no_readers}</p>
  } else if reach.tally is some(tally) {
    <progress aria-label="Toward the next ring" value={tally.passed} max={tally.needed}></progress>
    <p>
      "Passed on by {tally.passed} of the {wording.households(tally.needed)} needed for the next ring."
    </p>
  } else {
    <p>"There are no more homes for it to reach."</p>
  }
  <button on.click={await Server.posts.set_settled(card.id, not card.is_settled)}>
    if card.is_settled { "Reopen" } else { <Icon name={icons.check}/> "Mark as settled" }
  </button>
}

// This is outside the view, which goes as soon as the post does.
action take_down(id: Text) {
  skip if running

  detail = "It will leave every board, along with its replies. Any private conversations about it will be deleted too."
  if await dialog.confirm(
    "Take this post down?",
    detail,
    accept: "Take it down",
    is_destructive: true,
  ) {
    await Server.posts.take_down(id)
    router.replace("/")
    toasts.show("The post has been taken down.")
  }
}
