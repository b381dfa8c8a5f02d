import icons { Icon }
import widgets/tooltips
import ../game
import ../sound
import ./tunnel_list { TunnelList }

pub view Toolbar() {
  var shows_tunnels = false

  <div class="tools">
    <button class="ghost" aria-label="Tunnels" on.click={@shows_tunnels = true}>
      <Icon name={icons.map}/><span class="wide-only">"Tunnels"</span>
    </button>
    <button
      class="ghost icon"
      aria-label="Start over"
      data-tip="Start over"
      on.click={game.start_over()}
    >
      <Icon name={icons.rotate_ccw}/>
    </button>
    <button
      class="ghost icon"
      aria-label="Sound"
      data-tip="Sound"
      aria-pressed={not sound.is_muted}
      on.click={sound.toggle()}
    >
      <Icon name={if sound.is_muted { icons.volume_x } else { icons.volume_2 }}/>
    </button>
  </div>
  <tooltips.Tooltips/>
  if @shows_tunnels { <TunnelList on.close={@shows_tunnels = false}/> }
}
