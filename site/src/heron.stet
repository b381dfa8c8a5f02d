// The heron gives a few hints on each voyage.
import ./game
import ./rules/lookout { refit, suggest }

pub const hints_per_voyage = 3

// A hint belongs to the words that came before it, and shows whenever the log has just those.
type Hint { launch: Int, after: List<Text>, words: List<Text> }

var given: List<Hint> = []

live this_voyage = @given.filter(hint => hint.launch == game.launches)

pub live hints_left = hints_per_voyage - @this_voyage.size

// Locks may have been switched since the hint was given, so it's fitted to the tunnel as it is now.
live here = game.voyage.before_draft()

pub live words = @this_voyage
  .first_where(hint => hint.after == @here.log.words)
  .map(hint => refit(hint.words, @here))

pub fn ask() {
  if @hints_left == 0 or @words is not none or game.voyage.is_over() { return }

  // The hint is for a whole word, so the boat goes back to where one can start.
  game.steer(:drop_draft)
  hint = Hint { launch: game.launches, after: game.voyage.log.words, words: suggest(game.voyage) }
  @given = @this_voyage + [hint]
}
