// One post, as it's shown on the board and at the top of its own screen.
import icons { Icon }
import widgets/relative_time { RelativeTime }
import ../../share/topics { Topic }
import ../../src/board { Card, Reading }
import ../../src/posts
import ./wording

// `is_open` is for the post's own screen, which has the replies below it.
pub view PostCard(card: Card, is_open: Bool = false) {
  <article class="card post topic-{card.topic.name}" class.settled={card.is_settled} tabindex="-1">
    <div class="row post-top">
      <span class="topic"><TopicLabel topic={card.topic}/></span>
      if card.is_settled { <span class="badge success">"Settled"</span> }
      <span class="distance end"><Icon name={icons.footprints}/>{whence(card)}</span>
    </div>
    if is_open {
      <h1>{card.headline}</h1>
    } else {
      <h2><a href="/posts/{card.id}">{card.headline}</a></h2>
    }
    <p class="byline">
      <span class="writer">{wording.name(card.writer)}</span>
      " · "
      <RelativeTime at={card.posted_at} is_past={true}/>
    </p>
    if not card.details.is_blank() {
      <p class="details" class.clipped={not is_open}>{card.details}</p>
    }
    if not is_open and card.update is some(update) {
      <p class="update clipped"><strong>"Update: "</strong>{update}</p>
    }
    <div class="row post-bottom">
      <Progress card={card}/>
      if not is_open {
        <a class="replies-link end" href="/posts/{card.id}">
          <Icon name={icons.message_circle}/>
          if card.reply_count == 0 {
            "Reply"
          } else {
            {card.reply_count.with_noun("reply", "replies")}
          }
        </a>
      }
    </div>
  </article>
}

fn whence(card: Card) -> Text {
  match card.standing {
    :writer(_) => "Your post"
    :housemate => "From your home"
    :reader(reading) => wording.distance(reading.distance)
  }
}

pub view TopicLabel(topic: Topic) {
  <Icon
    name={match topic {
      :heads_up => icons.triangle_alert
      :lost_and_found => icons.paw_print
      :help_wanted => icons.hand_helping
      :giving_away => icons.gift
      :get_together => icons.party_popper
    }}
  />
  {topic.label}
}

view Progress(card: Card) {
  match card.standing {
    :writer(reach) if not reach.has_readers and not card.is_settled => <p class="progress">
      {wording.no_readers}
    </p>
    :writer(reach) => <p class="progress done">
      <Icon name={icons.radio}/>"Reached {wording.homes(reach.rings.sum())}"
    </p>
    _ if card.is_settled => <p class="progress">"There's no need to pass this on."</p>
    :housemate => <p class="progress">"It's up to other households to pass this on."</p>
    :reader(reading) => <Passing card={card} reading={reading}/>
  }
}

view Passing(card: Card, reading: Reading) {
  if reading.turn is :may_pass {
    <button
      class="pass"
      aria-label="Pass it on: {card.headline}"
      on.click={await Server.posts.pass_on(card.id)}
    >
      <Icon name={icons.megaphone}/>
      "Pass it on"
    </button>
  }
  <p class="progress" class.done={reading.turn is :has_passed}>
    if reading.turn is :has_passed { <Icon name={icons.check}/> }
    {describe_turn(reading)}
  </p>
}

fn describe_turn(reading: Reading) -> Text {
  match (reading.turn, reading.still_needed) {
    (:may_pass, some(needed)) if needed > 1 =>
      "It takes {needed} more households to send it farther."
    (:may_pass, some(_)) => "Your press would send it farther."
    (:may_pass, none) => "It goes farther if enough households pass it on."
    (:has_passed, some(needed)) => "Your household passed this on. It takes {needed} more."
    (:has_passed, none) => "Your household passed this on."
    (:not_outermost, _) => "This has traveled on to homes farther out."
    (:reached_everyone, _) => "This has reached every home that it can."
  }
}
