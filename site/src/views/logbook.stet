import ../game
import ../heron
import ../rules/score { points_by_word }

// The words so far. A hint takes their place while there is one.
pub view Logbook() {
  if heron.words is some(words) {
    <p class="logbook hint" role="alert">
      "The heron suggests"
      for word in words { <b>{word}</b> }
    </p>
  } else if game.voyage.log.words.is_empty() {
    obstacles = if game.course.has_locks {
      "the rock and the gates"
    } else {
      "the roof and the rocks"
    }
    <p class="logbook">"Any words will do, if they clear {obstacles}."</p>
  } else {
    points = points_by_word(game.voyage.tunnel, game.voyage.log)
    <ol class="logbook" aria-label="Words used">
      for i, word in game.voyage.log.words key word {
        <li>"{word} "<small>"+{points[i]}"</small></li>
      }
    </ol>
  }
}
