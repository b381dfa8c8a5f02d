// Copies a challenge for a friend. It leaves out the words, which would spoil the tunnel.
import browser
import widgets/toasts
import ../game
import ../rules/score { stars_of }
import ./best { star_row }

pub view ShareButton() {
  <button on.click={share()}>"Share"</button>
}

action share() {
  skip if running

  if await Clipboard.write(challenge()) {
    toasts.show("Copied your score, and a link to this tunnel.", kind: :success)
  } else {
    toasts.show("This browser wouldn’t copy it.", kind: :error)
  }
}

fn challenge() -> Text {
  stars = star_row(stars_of(game.voyage).size)
  link = "{window.location.origin}{window.location.pathname}{game.course.address()}"
  "Low Bridge, Small Letters\n{game.course.title()}: {game.score.total()} {stars}\n{link}"
}
