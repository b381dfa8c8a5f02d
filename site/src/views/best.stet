import ../rules/records { Best, star_row }

pub view StarsAndScore(best: Best) {
  <span class="stars" role="img" aria-label={best.stars.with_noun("star", "stars")}>
    {star_row(best.stars)}
  </span>
  if best.stars > 0 { " Best {best.score}" }
}
