// A score is always worked out afresh from the voyage, so backing up and sailing the same stretch
// again can't earn anything twice.
import ./column { Prize }
import ./letters { shape_of }
import ./phrase { Phrase }
import ./tunnel { Tunnel }
import ./voyage { Voyage }

pub data Score { word_points: Int, lanterns: Int, coins: Int }

pub fn Score.total(self) -> Int {
  @word_points + @lanterns * Prize.lantern.points + @coins * Prize.coin.points
}

pub fn score_of(voyage: Voyage) -> Score { tally(voyage.tunnel, voyage.log, voyage.wake()) }

// What the words that the tunnel was carved around would score.
pub fn diggers_score(tunnel: Tunnel) -> Score {
  tally(tunnel, tunnel.route, tunnel.route.letters())
}

fn tally(tunnel: Tunnel, log: Phrase, wake: [u8]) -> Score {
  Score {
    word_points: points_by_word(tunnel, log).sum(),
    lanterns: count_caught(tunnel, wake, :lantern),
    coins: count_caught(tunnel, wake, :coin),
  }
}

// A word's first letter scores 1, its second 2, and so on. Those outside the tunnel score nothing,
// since any word fits there.
pub fn points_by_word(tunnel: Tunnel, log: Phrase) -> List<Int> {
  var points = List<Int>(), columns_left: Int = tunnel.length()
  for word in log.words {
    inside = min(word.size, columns_left)
    points.push(inside * (inside + 1) / 2)
    columns_left -= inside
  }

  points
}

pub fn prize_caught(tunnel: Tunnel, wake: [u8], at: Int) -> Prize? {
  claim (result == :lantern)
    == (tunnel.column(at).prize == :lantern and 0 <= at < wake.size and shape_of(wake[at]) == :tall)
  claim (result == :coin)
    == (tunnel.column(at).prize == :coin and 0 <= at < wake.size and shape_of(wake[at]) == :deep)

  tunnel.column(at).prize_for(shape_of(try wake.get(at)))
}

fn count_caught(tunnel: Tunnel, wake: [u8], prize: Prize) -> Int {
  var count = 0
  for at in 0..wake.size {
    if prize_caught(tunnel, wake, at) == prize { count += 1 }
  }

  count
}

pub fn count_offered(tunnel: Tunnel, prize: Prize) -> Int {
  tunnel.columns.count(column => column.prize == prize)
}

pub table Star | title: Str {
  through      | "Got through"
  unscathed    | "Not one knock"
  treasure     | "Every lantern and coin"
}

pub fn stars_of(voyage: Voyage) -> List<Star> {
  if voyage.stage() != :arrived { return [] }
  score = score_of(voyage)
  Star.all.filter(star => match star {
    :through => true
    :unscathed => voyage.knocks == 0
    :treasure => score.lanterns == count_offered(voyage.tunnel, :lantern)
      and score.coins == count_offered(voyage.tunnel, :coin)
  })
}
