// A post's replies, and the form for another.
import avatar { Avatar }
import calls
import icons { Icon }
import widgets/dialog
import widgets/relative_time { RelativeTime }
import ../../src/board { Card }
import ../../src/replies { ListedReply }
import ./wording

pub view ReplyThread(card: Card, thread: List<ListedReply>) {
  live is_writer = card.standing is :writer(_)

  <div class="card stack">
    <div class="row">
      <h2>
        if thread.is_empty() {
          "No replies yet"
        } else {
          {thread.size.with_noun("reply", "replies")}
        }
      </h2>
      <span class="badge warning end"><Icon name={icons.megaphone}/>"Public"</span>
    </div>
    <ul tabindex="-1" hidden={thread.is_empty()}>
      for listed in thread key listed.reply.number { <ReplyRow post_id={card.id} listed={listed}/> }
    </ul>
    <form
      key={card.id}
      on.submit={
        await Server.replies.add(card.id, form)
        form.reset()
      }
    >
      <div>
        <label>
          if @is_writer { "Your update" } else { "Your reply" }
          <textarea name="text" required></textarea>
        </label>
        <small class="hint">
          if @is_writer {
            "Everyone whom this post reaches will see your update, and the latest is shown on the board. It has your name only if the post does."
          } else {
            "Everyone whom this post reaches will see your reply and your name."
          }
        </small>
      </div>
      <footer><button class="primary">"Send"</button></footer>
    </form>
  </div>
}

view ReplyRow(post_id: Text, listed: ListedReply) {
  live reply = listed.reply
  live name = wording.name(@reply.name)
  live decision = calls.deciding_on(@reply)

  <li>
    <Avatar name={@name}/>
    <div>
      <div class="row">
        <strong>{@name}</strong>
        if @reply.is_from_writer { <span class="badge primary">"Writer"</span> }
        <small class="muted"><RelativeTime at={@reply.written_at} is_past={true}/></small>
      </div>
      <p>{@reply.text}</p>
    </div>
    if listed.may_remove {
      <button
        class="ghost icon small"
        aria-label="Remove the reply “{@reply.text.first_bytes(40)}”"
        data-tip="Remove"
        on.click={
          if await dialog.confirm("Remove this reply?", accept: "Remove it", is_destructive: true) {
            await Server.replies.remove(post_id, @decision.seen)
          }
        }
      >
        <Icon name={icons.x}/>
      </button>
    }
  </li>
}
