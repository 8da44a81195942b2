// Messages that arrive while their reader has scrolled up.
import sim
import test_tabs { BrowserTab, css }
import server/scenarios { TestClient, wait }
import ../conversations
import ../helpers/neighborhood { ElmRow, write_post }
import ../helpers/talking { answer_post, count_in_bar, unread_count_of }
import ../main { play }

const list = "Messages so far"

// Bo has sent Ann ten messages, and she has just opened them.
data Chat { ann: TestClient, bo: TestClient, id: Text, tab: BrowserTab }

fn Chat.new(width: Int, height: Int) -> Chat {
  elm = ElmRow()
  (ann, bo) = (elm.owner(1), elm.owner(2))
  id = answer_post(bo, write_post(ann, "Lost cat"), "Hello")
  for _ in 2..=10 { bo.send(Server.conversations.add(id, "Still looking")) }
  tab = ann.open_tab("/messages")
  tab.resize(width, height)
  tab.click(css(".conversations a"))
  wait(1s)
  Chat { ann, bo, id, tab }
}

fn Chat.scroll(self, down: F64) {
  @tab.scroll_by(list, 0.0, down)
  wait(500ms)
}

fn Chat.receive(self) {
  @bo.send(Server.conversations.add(@id, "Found him, come now"))
  wait(3s)
}

fn Chat.is_at_end(self) -> Bool {
  (box, last) = (@tab.bounding_box(list), @tab.bounding_box(css("ol li:last-child")))
  last.y + last.height <= box.y + box.height + 1.0
}

type Sequel = goes_to_messages | chooses_new_message | scrolls_to_the_end

test "a message that arrives out of sight is unread until its list is at its end"
    with scenarios, test_tabs {
  set_time_limit(3m)
  ((width, height), sequel) = (each((1280, 900), (390, 800)), each(Sequel.all))
  play(() => {
    chat = Chat(width, height)
    expect chat.is_at_end() and unread_count_of(chat.ann) == 0
    chat.scroll(-5_000.0)
    at_first = chat.tab.bounding_box(css("ol li:first-child"))
    expect not chat.tab.is_visible("New message")
    chat.receive()
    expect count_in_bar(chat.tab) == ["1"] and chat.tab.is_visible("New message")
    expect chat.tab.bounding_box(css("ol li:first-child")) == at_first and not chat.is_at_end()

    match sequel {
      :goes_to_messages => {
        chat.tab.click("Messages, 1 unread")
        expect chat.tab.is_visible("Unread") and count_in_bar(chat.tab) == ["1"]
        return
      }
      :chooses_new_message => chat.tab.click("New message")
      :scrolls_to_the_end => chat.scroll(5_000.0)
    }

    wait(1s)
    expect chat.is_at_end() and count_in_bar(chat.tab).is_empty()
    expect not chat.tab.is_visible("New message")
  })
}

table Wheel  | down: F64 {
  to_the_top | -50_000.0
  up         | -120.0
  back_down  | 50.0
  to_the_end | 50_000.0
}

type Step =
  | scroll(Wheel)
  | receive
  | receive_while_hidden
  | answer
  | choose_new_message
  | reload
  | leave_and_go_back
  | resize(is_tall: Bool)

type Steps = List<Step> where it.size <= 8

fn Chat.take_step(self, step: Step) {
  match step {
    :scroll(wheel) => @scroll(wheel.down)
    :receive => @receive()
    :receive_while_hidden => {
      @tab.hide()
      @receive()
      @tab.show()
    }
    :answer => {
      @tab.type("Your private message", "On my way")
      @tab.click("Send in private")
    }
    :choose_new_message => if @tab.is_visible("New message") { @tab.click("New message") }
    :reload => @tab.reload()
    :leave_and_go_back => {
      @tab.click("Board")
      @tab.back()
    }
    :resize(is_tall) => @tab.resize(1280, if is_tall { 4_000 } else { 700 })
  }

  wait(500ms)
}

// What has been seen is judged by where things are drawn, and not by what the page believes.
fn check_reading(steps: [Step]) {
  chat = Chat(1280, 900)
  var is_unseen = false
  for step in steps {
    was_at_end = chat.is_at_end()
    chat.take_step(step)
    if step is :receive | :receive_while_hidden {
      expect chat.is_at_end() == was_at_end
      is_unseen = true
    }

    if chat.is_at_end() { is_unseen = false }
    expect unread_count_of(chat.ann) == Int(is_unseen)
    expect chat.tab.is_visible("New message") == is_unseen
  }
}

test "a message is read exactly once its list has been at its end, whatever its reader does" (
  steps: Steps,
) with scenarios, test_tabs {
  set_time_limit(5m)
  play(() => check_reading([Step.scroll(:up), :receive] + steps))
}

// Drawn steps seldom do the same thing twice running.
test "each way of coming to the end works a second time" with scenarios, test_tabs {
  set_time_limit(5m)
  way: Step = each(:choose_new_message, :answer, :reload, :leave_and_go_back, :resize(true))
  round: List<Step> = [:resize(false), :scroll(:to_the_top), :receive, way, :receive]
  play(() => check_reading(round + round))
}

test "a message is unread while the page is scrolled past the end of its list"
    with scenarios, test_tabs {
  play(() => {
    chat = Chat(800, 360)
    chat.tab.type("Your private message", "I'll\nbe\nthere\nas\nsoon\nas\nI\ncan")
    chat.tab.scroll_by("Send in private", 0.0, 5_000.0)
    chat.receive()
    expect chat.tab.bounding_box(css("ol li:last-child")).y < 0.0
    expect unread_count_of(chat.ann) == 1
    chat.tab.click("New message")
    wait(1s)
    expect 0.0 < chat.tab.bounding_box(css("ol li:last-child")).y < 300.0
    expect unread_count_of(chat.ann) == 0 and not chat.tab.is_visible("New message")
  })
}

test "a message that arrives in view is never offered as new" with scenarios, test_tabs {
  play(() => {
    chat = Chat(1280, 900)
    sim.always(() => not chat.tab.is_visible("New message"), () => chat.receive())
    expect chat.is_at_end() and unread_count_of(chat.ann) == 0
  })
}
