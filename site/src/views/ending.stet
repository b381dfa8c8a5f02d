// Takes the helm's place when the voyage is over.
import icons { Icon }
import ../game
import ../input/focus
import ../rules/column { Prize }
import ../rules/letters { shape_of }
import ../rules/score { Star, diggers_score, stars_of }
import ../rules/voyage { knocks_to_sink }
import ./share { ShareButton }

pub view Ending() {
  <fieldset disabled={not game.can_leave_ending}>
    if game.voyage.stage() == :arrived { <Arrival/> } else { <Wreck/> }
  </fieldset>
}

view Wreck() {
  <div class="ending wreck">
    <h2 role="alert">"Glug, glug, glug."</h2>
    <p>
      "That was knock number {knocks_to_sink}. Watch the keys: a letter that won’t fit next is dimmed."
    </p>
    <button class="primary" on.click={game.start_over()}>"Try again"</button>
    <small>"or press Enter"</small>
  </div>
}

view Arrival() {
  total = game.score.total()
  par = diggers_score(game.voyage.tunnel).total()

  <div class="ending">
    <Stars/>
    <div class="tally">
      <h2 role="alert">"Daylight! You scored {total}."</h2>
      <p>{breakdown()}</p>
      <div class="row" on.mousedown={focus.keep_from_button(event)}>
        <button on.click={game.start_over()}>"Sail it again"</button>
        <ShareButton/>
        <button class="primary" on.click={game.go_on()}>
          "Next tunnel"<Icon name={icons.corner_down_left}/>
        </button>
      </div>
    </div>
    <figure>
      <figcaption>"The diggers carved it around"</figcaption>
      <Inscription/>
      <p class="verdict">"That scores {par}. {verdict(total - par)}"</p>
    </figure>
  </div>
}

fn breakdown() -> Text {
  lanterns = game.score.lanterns * Prize.lantern.points
  coins = game.score.coins * Prize.coin.points
  "Words {game.score.word_points} + lanterns {lanterns} + coins {coins}"
}

fn verdict(lead: Int) -> Text {
  if lead == 0 { return "You matched them." }
  if lead > 0 { "You beat them by {lead}!" } else { "You’re {-lead} behind." }
}

view Stars() {
  earned = stars_of(game.voyage)

  <ul class="awards">
    for star in Star.all {
      <li class.earned={earned.has(star)}>
        <Icon name={icons.star}/>
        if not earned.has(star) { <span class="sr-only">"Missed: "</span> }
        {star.title}
      </li>
    }
  </ul>
}

view Inscription() {
  <blockquote>
    for i, letter in game.voyage.tunnel.route.words.join(" ").bytes key i {
      <span data-shape={shape_of(letter).name}>"{Char(letter)}"</span>
    }
  </blockquote>
}
