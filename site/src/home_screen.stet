// The seasons that someone is in, or all of them for a coordinator.
import icons { Icon }
import ../../src/account
import ../../src/home { Card }
import ./layout { PlainLayout }
import ./words

view HomeScreen() at "/" in PlainLayout {
  live me = await Server.account.me()
  live cards = await Server.home.cards()

  <title>"Seasons"</title>
  <header>
    <h1>"Seasons"</h1>
    if @me.is_coordinator {
      <a class="button primary" href="/new-season"><Icon name={icons.plus}/>"New season"</a>
    }
  </header>
  if @cards.is_empty() {
    <div class="empty">
      <Icon name={icons.wheat}/>
      <h2>"No seasons yet"</h2>
      if @me.is_coordinator {
        <p>"Invite your dealers under People, and then set up the harvest's nights."</p>
      } else {
        <p>"A season will appear here when the coordinator opens it for scoring."</p>
      }
    </div>
  }
  for card in @cards key card.overview.season.id { <SeasonCard card={card}/> }
  <HowItWorks/>
}

view HowItWorks() {
  <section>
    <h2>"How a season works"</h2>
    <ol class="steps">
      <li>
        <strong>"Dealers score in secret"</strong>
        "Each spreads the same number of points over the nights that they'd least like to work."
      </li>
      <li>
        <strong>"Points become credits"</strong>
        "When scoring closes, each night's credit is fixed. Dealers owe the total between them, by machines sold."
      </li>
      <li>
        <strong>"Nights are dealt or claimed"</strong>
        "The coordinator may first have them dealt in turns, from wish lists. Open nights go to whoever claims first. A hard night pays off more than an easy one."
      </li>
    </ol>
  </section>
}

view SeasonCard(card: Card) {
  live season = card.overview.season
  live night_count = @season.details.terms.night_count()

  <div class="card stack season-card">
    <header class="row">
      <hgroup>
        <h2><a href="/seasons/{@season.id}">{@season.details.name}</a></h2>
        <p>{words.span(@season.details.terms)}</p>
      </hgroup>
      <span
        class="badge end"
        class.warning={@season.phase is :scoring | :wishing}
        class.success={@season.phase is :claiming}
      >
        {@season.phase.label}
      </span>
    </header>
    if my_news(card) is some(news) { <p><strong>{news}</strong></p> }
    match @season.phase {
      :setting_up => <p class="muted">"Dealers can't see this yet."</p>
      :scoring => <Tally
        count={card.scored_count}
        total={@season.dealer_count}
        what="dealers have scored"
      />
      :wishing => <Tally
        count={card.wish_list_count}
        total={@season.dealer_count}
        what="dealers have handed in a wish list"
      />
      :claiming => <Tally
        count={card.covered_count}
        total={@night_count}
        what="nights are covered"
      />
      :over => <Tally count={card.covered_count} total={@night_count} what="nights were covered"/>
    }
  </div>
}

view Tally(count: Int, total: Int, what: Str) {
  <progress aria-hidden="true" max={total} value={count}></progress>
  <p class="muted">"{count} of {total} {what}."</p>
}

fn my_news(card: Card) -> Text? {
  me = try card.me
  match card.overview.season.phase {
    :setting_up => none
    :scoring if me.has_scored => "Your scores are in."
    :scoring => "You have {card.overview.season.details.terms.points} points to spread."
    :wishing if me.has_wish_list => "Your wish list is in. The deal is at {try deal_time(card)}."
    :wishing => "Hand in your wish list before {try deal_time(card)}."
    _ if me.left <= 0 => "Your share is covered.{next_night(card)}"
    :claiming => "You have {words.credits(me.left)} left to cover.{next_night(card)}"
    :over => "You ended {words.credits(me.left)} short."
  }
}

fn deal_time(card: Card) -> Text? {
  words.noon(try card.overview.deal_day, card.overview.season.details.terms)
}

fn next_night(card: Card) -> Text {
  date = card.my_next_night else return ""
  if date == card.overview.tonight {
    " You're on tonight."
  } else {
    " Your next night is {words.night(date)}."
  }
}
