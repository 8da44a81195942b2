// One private conversation, with the buttons that close it and mute it.
import icons { Icon }
import ../../src/conversations { Thread }
import ./conversation_list { NameWarning }
import ./layout { Shell }
import ./message_list { MessageList }
import ./private_form { PrivateBadge, PrivateForm, hint_for_reader, hint_for_writer }
import ./wording

view ConversationScreen(id: Text) at "/messages/{id}" in Shell {
  live thread = await Server.conversations.one(id)

  <title>"Private: {@thread.summary.headline}"</title>
  <main class="flow narrow conversation">
    <header>
      <hgroup>
        <h1>{wording.name(@thread.summary.name)}</h1>
        if @thread.summary.is_name_shared { <p><NameWarning/></p> }
        <p>"About " <a href="/posts/{@thread.post_id}">{@thread.summary.headline}</a></p>
      </hgroup>
      <PrivateBadge/>
    </header>
    <MessageList thread={@thread}/>
    if @thread.is_closed {
      <p class="alert" role="status">{describe_closing(@thread)}</p>
    } else {
      <PrivateForm hint={hint(@thread)} on.send={await Server.conversations.add(id, value)}/>
    }
    if @thread.summary.is_muted {
      <p class="alert" role="status">{describe_mute(@thread)}</p>
    }
    <div class="row">
      <button
        class="ghost"
        on.click={await Server.conversations.set_closed(id, not @thread.is_closed_by_me)}
      >
        if @thread.is_closed_by_me {
          <Icon name={icons.undo_2}/>"Undo my closing"
        } else if @thread.is_closed {
          <Icon name={icons.ban}/>"Close it too"
        } else {
          <Icon name={icons.ban}/>"Close this conversation"
        }
      </button>
      <button
        class="ghost"
        on.click={await Server.conversations.set_muted(id, not @thread.summary.is_muted)}
      >
        if @thread.summary.is_muted {
          <Icon name={icons.bell}/>"Unmute"
        } else {
          <Icon name={icons.bell_off}/>"Mute this person"
        }
      </button>
    </div>
  </main>
}

fn hint(thread: Thread) -> Text {
  if thread.party is :reader { return hint_for_reader }
  hint_for_writer(wording.name(thread.summary.name), is_signed: thread.is_signed)
}

fn describe_closing(thread: Thread) -> Text {
  who = if thread.is_closed_by_me { "You" } else { wording.name(thread.summary.name) }
  "{who} closed this conversation. You can both read it, and neither can add to it."
}

fn describe_mute(thread: Thread) -> Text {
  extent = if thread.summary.name is some(name) {
    "The mute covers your others with {name}, except any that show them as “A neighbor”."
  } else {
    "The post isn't signed, so the mute covers no other conversation with its writer."
  }

  "This conversation is muted, and brings you no unread count or email. {extent} They aren't told."
}
