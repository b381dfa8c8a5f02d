import icons { Icon }
import widgets/tooltips
import ../game
import ../input/focus
import ../sound
import ./help { Help }
import ./tunnel_list { TunnelList }

pub view Toolbar() {
  var shows_tunnels = false
  var shows_help = false

  <div class="tools" on.mousedown={focus.keep_from_button(event)}>
    <button class="ghost" aria-label="Tunnels" on.click={@shows_tunnels = true}>
      <Icon name={icons.map}/><span class="wide-only">"Tunnels"</span>
    </button>
    <button
      class="ghost icon"
      aria-label="Start over"
      data-tip="Start over"
      on.click={game.start_over()}
    >
      <Icon name={icons.rotate_ccw}/>
    </button>
    <button
      class="ghost icon"
      aria-label="Sound"
      data-tip="Sound"
      aria-pressed={not sound.is_muted}
      on.click={sound.toggle()}
    >
      <Icon name={if sound.is_muted { icons.volume_x } else { icons.volume_2 }}/>
    </button>
    <button
      class="ghost icon"
      aria-label="How to play"
      data-tip="How to play"
      on.click={@shows_help = true}
    >
      <Icon name={icons.book_open}/>
    </button>
  </div>
  <tooltips.Tooltips/>
  if @shows_help { <Help on.close={@shows_help = false}/> }
  if @shows_tunnels { <TunnelList on.close={@shows_tunnels = false}/> }
}
