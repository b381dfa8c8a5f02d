// A score is always worked out afresh from the voyage, so backing up and sailing the same stretch
// again can't earn anything twice.
import ./column { Prize }
import ./letters { Shape, shape_of }
import ./phrase { Phrase }
import ./tunnel { Tunnel }
import ./voyage { Voyage }

pub data Score { word_points: Int, lanterns: Int, coins: Int }

// What each letter is worth, column by column: 1 for a word's first, 2 for its second, and so on.
spec fn letter_values(words: [Text]) -> [Int] {
  words.flat_map(word => range_list(1, word.size + 1))
}

// Letters outside the tunnel score nothing, since any word fits there.
spec fn points_inside(tunnel: Tunnel, words: [Text]) -> Int {
  values = letter_values(words)
  values[..min(values.size, tunnel.columns.size)].sum()
}

// How many columns have both this prize and a letter of this shape.
spec fn meetings(tunnel: Tunnel, wake: [u8], prize: Prize, shape: Shape) -> Int {
  range_list(0, min(wake.size, tunnel.columns.size))
    .count(at => tunnel.columns[at].prize == prize and shape_of(wake[at]) == shape)
}

pub fn Score.total(self) -> Int {
  claim result == @word_points + 15 * @lanterns + 25 * @coins

  @word_points + @lanterns * Prize.lantern.points + @coins * Prize.coin.points
}

pub fn score_of(voyage: Voyage) -> Score {
  claim result.word_points == points_inside(voyage.tunnel, voyage.log.words)
  claim result.lanterns == meetings(voyage.tunnel, voyage.spelling(), :lantern, :tall)
  claim result.coins == meetings(voyage.tunnel, voyage.spelling(), :coin, :deep)

  // However the boat goes to and fro, it never has more prizes than the tunnel held.
  claim result.lanterns <= count_offered(voyage.tunnel, :lantern)
  claim result.coins <= count_offered(voyage.tunnel, :coin)

  tally(voyage.tunnel, voyage.log, voyage.wake())
}

// What the words that the tunnel was carved around would score.
pub fn diggers_score(tunnel: Tunnel) -> Score {
  claim result.word_points == points_inside(tunnel, tunnel.route.words)
  claim result.lanterns == count_offered(tunnel, :lantern)
  claim result.coins == count_offered(tunnel, :coin)

  tally(tunnel, tunnel.route, tunnel.route.letters())
}

fn tally(tunnel: Tunnel, log: Phrase, wake: [u8]) -> Score {
  Score {
    word_points: points_by_word(tunnel, log).sum(),
    lanterns: count_caught(tunnel, wake, :lantern),
    coins: count_caught(tunnel, wake, :coin),
  }
}

// What each word added to the score when it was finished.
pub fn points_by_word(tunnel: Tunnel, log: Phrase) -> List<Int> {
  claim result.size == log.words.size
  claim every count in 0..=result.size {
    result[..count].sum() == points_inside(tunnel, log.words[..count])
  }

  var points = List<Int>(), columns_left: Int = tunnel.length()
  for at, word in log.words {
    invariant columns_left == max(tunnel.length() - letter_values(log.words[..at]).size, 0)
    invariant points.size == at

    // The claim holds of the words so far, and the lemma carries it over to the next.
    invariant every count in 0..=at {
      points[..count].sum() == points_inside(tunnel, log.words[..count])
    }

    inside = min(word.size, columns_left)
    proof one_more_word(tunnel, log.words, at, inside)
    points.push(inside * (inside + 1) / 2)
    columns_left -= inside
  }

  points
}

proof fn one_more_word(tunnel: Tunnel, words: [Text], at: Int, inside: Int) {
  require 0 <= at < words.size
  require inside == min(words[at].size, max(tunnel.length() - letter_values(words[..at]).size, 0))
  claim points_inside(tunnel, words[..at + 1])
    == points_inside(tunnel, words[..at]) + inside * (inside + 1) / 2

  prove letter_values(words[..at + 1])
    == letter_values(words[..at]) + range_list(1, words[at].size + 1)
  prove range_list(1, words[at].size + 1)[..inside] == range_list(1, inside + 1)

  sum_up_to(inside)
}

proof fn sum_up_to(last: Int) {
  require last >= 0
  claim 2 * range_list(1, last + 1).sum() == last * (last + 1)

  if last > 0 { sum_up_to(last - 1) }
}

pub fn prize_caught(tunnel: Tunnel, wake: [u8], at: Int) -> Prize? {
  claim (result == :lantern)
    == (tunnel.column(at).prize == :lantern and 0 <= at < wake.size and shape_of(wake[at]) == :tall)
  claim (result == :coin)
    == (tunnel.column(at).prize == :coin and 0 <= at < wake.size and shape_of(wake[at]) == :deep)

  tunnel.column(at).prize_for(shape_of(try wake.get(at)))
}

fn count_caught(tunnel: Tunnel, wake: [u8], prize: Prize) -> Int {
  claim result == meetings(tunnel, wake, prize, prize.caught_by)
  claim result <= count_offered(tunnel, prize)
  claim (result == count_offered(tunnel, prize)) == every at, column in tunnel.columns {
    if column.prize == prize { at < wake.size and shape_of(wake[at]) == prize.caught_by }
  }

  var count = 0
  for at in 0..wake.size {
    spec passed = tunnel.columns[..min(at, tunnel.columns.size)]
    spec offered = passed.count(column => column.prize == prize)

    invariant count == range_list(0, passed.size)
      .count(i => tunnel.columns[i].prize == prize and shape_of(wake[i]) == prize.caught_by)
    invariant count <= offered
    invariant (count == offered) == every i, column in passed {
      if column.prize == prize { shape_of(wake[i]) == prize.caught_by }
    }

    if prize_caught(tunnel, wake, at) == prize { count += 1 }
  }

  count
}

pub fn count_offered(tunnel: Tunnel, prize: Prize) -> Int {
  tunnel.columns.count(column => column.prize == prize)
}

pub table Star | title: Str {
  through      | "Got through"
  unscathed    | "Not one knock"
  treasure     | "Every lantern and coin"
}

pub fn stars_of(voyage: Voyage) -> List<Star> {
  spec has_arrived = voyage.stage() == :arrived
  spec wake = voyage.spelling()
  spec missed_nothing = every at, column in voyage.tunnel.columns {
    if column.prize is some(prize) { at < wake.size and shape_of(wake[at]) == prize.caught_by }
  }

  claim result.has(:through) == has_arrived
  claim result.has(:unscathed) == (has_arrived and voyage.knocks == 0)
  claim result.has(:treasure) == (has_arrived and missed_nothing)

  // The page counts these, so none may be here twice.
  claim every star: Star { result.count(it => it == star) <= 1 }

  if voyage.stage() != :arrived { return [] }
  score = score_of(voyage)
  Star.all.filter(star => match star {
    :through => true
    :unscathed => voyage.knocks == 0
    :treasure => score.lanterns == count_offered(voyage.tunnel, :lantern)
      and score.coins == count_offered(voyage.tunnel, :coin)
  })
}

// Every tunnel has three stars to be had, and the score to beat is one that a player can get.
pub proof fn the_diggers_can_be_matched(voyage: Voyage) {
  require voyage.log == voyage.tunnel.route and voyage.knocks == 0
  claim every star: Star { stars_of(voyage).has(star) }
  claim score_of(voyage) == diggers_score(voyage.tunnel)
}
