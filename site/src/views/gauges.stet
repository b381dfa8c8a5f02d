import ../game
import ../rules/score { count_offered }
import ../rules/voyage { knocks_to_sink }

pub view Gauges() {
  tunnel = game.voyage.tunnel
  hull = knocks_to_sink - game.voyage.knocks

  <dl class="gauges">
    <div>
      <dt>"Lengths"</dt><dd>"{min(game.voyage.position(), tunnel.length())}/{tunnel.length()}"</dd>
    </div>
    <div data-shape="tall">
      <dt>"Lanterns"</dt><dd>"{game.score.lanterns}/{count_offered(tunnel, :lantern)}"</dd>
    </div>
    <div data-shape="deep">
      <dt>"Coins"</dt><dd>"{game.score.coins}/{count_offered(tunnel, :coin)}"</dd>
    </div>
    <div class.damaged={hull < knocks_to_sink}>
      <dt>"Hull"</dt><dd>"{hull}/{knocks_to_sink}"</dd>
    </div>
    <div><dt>"Score"</dt><dd>{game.score.total()}</dd></div>
  </dl>
}
