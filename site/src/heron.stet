// The heron gives a few hints on each voyage.
import ./game
import ./rules/lookout { suggest }

pub const hints_per_voyage = 3

// A hint belongs to the words that came before it, and shows whenever the log has just those.
type Hint { launch: Int, after: List<Text>, words: List<Text> }

var given: List<Hint> = []

live this_voyage = @given.filter(hint => hint.launch == game.launches)

pub live hints_left = hints_per_voyage - @this_voyage.size
pub live words = @this_voyage.first_where(hint => hint.after == game.voyage.log.words)?.words

pub fn ask() {
  if @hints_left == 0 or @words is not none or game.voyage.is_over() { return }

  // The hint is for a whole word, so the boat goes back to where one can start.
  game.drop_draft()
  hint = Hint { launch: game.launches, after: game.voyage.log.words, words: suggest(game.voyage) }
  @given = @this_voyage + [hint]
}
