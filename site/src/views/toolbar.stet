import icons { Icon }
import ./tunnel_list { TunnelList }

pub view Toolbar() {
  var shows_tunnels = false

  <div class="tools">
    <button class="ghost" aria-label="Tunnels" on.click={@shows_tunnels = true}>
      <Icon name={icons.map}/><span class="wide-only">"Tunnels"</span>
    </button>
  </div>
  if @shows_tunnels { <TunnelList on.close={@shows_tunnels = false}/> }
}
