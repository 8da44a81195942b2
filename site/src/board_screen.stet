// The posts that have reached a resident's home, and those that they wrote.
import icons { Icon }
import extra/data_table/pagination { Pagination }
import ../../share/topics { Topic }
import ../../src/board { CardPage }
import ./alert_switch { AlertSwitch }
import ./forecast_panel { ForecastPanel }
import ./layout { Shell }
import ./post_card { PostCard }

view BoardScreen(edit topic: Topic? = none, edit page: Int = 1) at "/" in Shell {
  live found = await Server.board.list(@topic, false, @page)
  live forecast = await Server.board.forecast()

  fn show(chosen: Topic?) {
    @topic = chosen
    @page = 1
  }

  <main class="flow board">
    <header>
      <hgroup>
        <h1>"Word on your street"</h1><p>"What has reached your home in the last 30 days"</p>
      </hgroup>
      <WriteButton/>
    </header>
    <div class="filters" role="group" aria-label="Topic">
      <button aria-pressed={@topic is none} on.click={show(none)}>"Everything"</button>
      for choice in Topic.all {
        <button aria-pressed={@topic == choice} on.click={show(choice)}>{choice.label}</button>
      }
    </div>
    <Feed found={@found} forecast={@forecast} page={edit @page}>
      if @topic is none {
        "All quiet. Nothing has reached your home lately."
      } else {
        "Nothing on that topic has reached your home."
      }
    </Feed>
  </main>
}

view OwnPostsScreen(edit page: Int = 1) at "/mine" in Shell {
  live found = await Server.board.list(none, true, @page)
  live forecast = await Server.board.forecast()

  <title>"Your posts"</title>
  <main class="flow board">
    <header>
      <hgroup><h1>"Your posts"</h1><p>"How far your word has traveled"</p></hgroup>
      <WriteButton/>
    </header>
    <Feed found={@found} forecast={@forecast} page={edit @page}>
      "You haven't posted in the last 30 days."
    </Feed>
  </main>
}

view WriteButton() {
  <a class="button primary" href="/write"><Icon name={icons.pen_line}/>"Write a post"</a>
}

// `children` is what to say if there are no posts.
view Feed(found: CardPage, forecast: List<Int>, edit page: Int, children: view()) {
  <div class="with-aside">
    <div class="stack">
      if found.cards.is_empty() { <p class="empty">children()</p> }
      for card in found.cards { <PostCard card={card}/> }
      if found.page_count > 1 {
        <Pagination page={found.page} page_count={found.page_count} on.change={@page = value}/>
      }
    </div>
    <div class="stack">
      <ForecastPanel rings={forecast}/>
      <div class="card"><AlertSwitch/></div>
    </div>
  </div>
}
