// Where a reader sends a post's writer their first private message.
import icons { Icon }
import router
import ../../src/board
import ../../src/conversations
import ./layout { Shell }
import ./private_form { PrivateBadge, PrivateForm, hint_for_reader }
import ./wording

view AnswerScreen(id: Text) at "/posts/{id}/answer" in Shell {
  live card = await Server.board.one(id)

  <title>"Answer in private"</title>
  <main class="flow narrow conversation">
    <div class="row">
      <a class="button ghost" href="/posts/{id}">
        <Icon name={icons.arrow_left}/>"Back to the post"
      </a>
    </div>
    <header>
      <hgroup>
        <h1>"Answer in private"</h1>
        <p>"{wording.name(@card.writer)} · {@card.headline}"</p>
      </hgroup>
      <PrivateBadge/>
    </header>
    if @card.standing is :writer(_) {
      <p class="empty">"You wrote this, so it's up to its readers to start a conversation."</p>
    } else {
      <PrivateForm
        hint={hint_for_reader}
        on.send={
          conversation_id = await Server.conversations.answer(id, value)
          router.replace("/messages/{conversation_id}")
        }
      />
    }
  </main>
}
