// The form for a new post.
import editing { Draft }
import router
import ../../share/topics { Topic }
import ../../src/posts { Words }
import ./forecast_panel { ForecastPanel }
import ./layout { Field, Shell }
import ./post_card { TopicLabel }
import ./wording
import ../../src/board

view WriteScreen() at "/write" in Shell {
  live forecast = await Server.board.forecast()
  var draft = Draft<Words>.blank().preset((edit new) => new.topic.set(:heads_up))
  live topic = @draft.topic.value() else Topic.heads_up

  <title>"Write a post"</title>
  <main class="flow board">
    <h1>"What's the word?"</h1>
    <div class="with-aside">
      <form
        class="card"
        edits={edit @draft}
        key={1}
        on.submit={
          id = await Server.posts.write(form)
          router.replace("/posts/{id}")
        }
      >
        <fieldset>
          <legend>"Topic"</legend>
          <div class="row">
            for choice in Topic.all {
              <label class="choice topic-{choice.name}">
                <input type="radio" value={choice} checked={edit @draft.topic}/>
                <TopicLabel topic={choice}/>
              </label>
            }
          </div>
        </fieldset>
        <Field
          label="Headline"
          value={edit @draft.headline}
          placeholder={@topic.example}
          required
          autofocus
        />
        <div>
          <label>"Details" <textarea value={edit @draft.details}></textarea></label>
          <small class="hint">
            "You can't reword a post later, but you can add updates or take it down."
          </small>
        </div>
        <div>
          <label>
            <input type="checkbox" checked={edit @draft.is_signed}/>"Sign it with my name"
          </label>
          <small class="hint">
            "Otherwise it's from “A neighbor”. Stewards, and people who know you, can tell where you live from your name."
          </small>
        </div>
        <p class="muted">
          "Close neighbors may still guess who wrote it, and a steward could find out."
        </p>
        <footer>
          <button class="primary" disabled={@forecast.is_empty()}>
            "Post to {wording.households(@forecast.first() else 0)}"
          </button>
          <button type="button" on.click={router.push("/")}>"Cancel"</button>
        </footer>
      </form>
      <ForecastPanel rings={@forecast}/>
    </div>
  </main>
}
