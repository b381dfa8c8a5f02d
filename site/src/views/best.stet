import ../rules/results { Best, StarCount }

pub view StarsAndScore(best: Best) {
  <span class="stars" role="img" aria-label={best.stars.with_noun("star", "stars")}>
    {star_row(best.stars)}
  </span>
  if best.has_result() { " Best {best.score}" }
}

pub fn star_row(stars: StarCount) -> Text { "★".repeat(stars) + "☆".repeat(3 - stars) }
