// All of one's private conversations.
import ../../src/conversations
import ./conversation_list { ConversationList }
import ./layout { Shell }

view MessagesScreen() at "/messages" in Shell {
  live summaries = await Server.conversations.list()

  <title>"Messages"</title>
  <main class="flow narrow">
    <header>
      <hgroup><h1>"Messages"</h1><p>"Each conversation lasts as long as its post"</p></hgroup>
    </header>
    if @summaries.is_empty() {
      <p class="empty">
        "You have no conversations. To start one, open a post and choose “Answer in private”."
      </p>
    } else {
      <div class="card"><ConversationList summaries={@summaries}/></div>
    }
  </main>
}
