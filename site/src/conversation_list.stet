// Lists of one's own conversations.
import avatar { Avatar }
import icons { Icon }
import widgets/relative_time { RelativeTime }
import ../../src/board { Card }
import ../../src/conversations { Summary }
import ./wording

// A post's own screen has its headline already.
pub view ConversationList(summaries: List<Summary>, has_headlines: Bool = true) {
  <ul class="conversations">
    for summary in summaries row_height 64 {
      name = wording.name(summary.name)
      <li>
        <a href="/messages/{summary.id}">
          <Avatar name={name}/>
          <span class="about">
            if has_headlines {
              <strong>{summary.headline}</strong>
            } else {
              <strong class="name">{name}</strong>
            }
            <small>
              if has_headlines { <span class="name">{name}</span> " · " }
              <RelativeTime at={summary.last_sent_at} is_past={true}/>
            </small>
            if summary.is_name_shared { <NameWarning/> }
          </span>
          if summary.is_unread { <span class="badge primary">"Unread"</span> }
          if summary.is_muted { <span class="badge">"Muted"</span> }
        </a>
      </li>
    }
  </ul>
}

pub view NameWarning() {
  <span class="name-warning"><Icon name={icons.triangle_alert}/>"Someone else has this name"</span>
}

// What a post's screen has, between the post and its replies.
pub view PostConversations(card: Card, summaries: List<Summary>) {
  if not summaries.is_empty() {
    <div class="card stack private">
      <h2>"Your private {if summaries.size == 1 { "conversation" } else { "conversations" }}"</h2>
      <div class="scrolling"><ConversationList summaries={summaries} has_headlines={false}/></div>
    </div>
  } else if card.standing is not :writer(_) {
    <div class="card row private">
      <a class="button" href="/posts/{card.id}/answer">
        <Icon name={icons.lock}/>"Answer in private"
      </a>
      <span class="muted">"For an address or a phone number. Only its writer will see it."</span>
    </div>
  }
}
