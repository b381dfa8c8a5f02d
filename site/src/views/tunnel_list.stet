// The dialog for choosing a tunnel. None is locked.
import icons { Icon }
import locale
import ../game
import ../rules/canal { Stop }
import ../rules/course { Course }
import ../rules/destination { Destination }
import ../rules/records { star_row }
import ../saved
import ./best { StarsAndScore }
import ./panel { Panel }

pub view TunnelList(on.close) {
  var today = locale.local_date(Clock.now())

  <Panel title="Tunnels" on.close={on.close()}>
    <p>"Tunnels further along the canal tend to have less room to spare."</p>
    <div class="tunnels">
      for stop in Stop.all {
        <TunnelButton
          destination={:canal(stop)}
          name="{stop.number()}. {stop.title}"
          on.pick={on.close()}
        />
      }
    </div>
    <h3>"Off the canal"</h3>
    <div class="tunnels">
      if @today is some(date) {
        <TunnelButton destination={:daily(date)} name="Today’s tunnel" on.pick={on.close()}/>
      }
      <button
        class="plain"
        aria-label="An uncharted tunnel"
        on.click={
          game.sail_uncharted(false)
          on.close()
        }
      >
        <Icon name={icons.dices}/>
        <b>"An uncharted tunnel"</b>
        <small>"Freshly dug every time"</small>
      </button>
    </div>
  </Panel>
}

view TunnelButton(destination: Destination, name: Str, on.pick) {
  <button
    class="plain"
    aria-current={if Course { destination } == game.course { "true" }}
    on.click={
      game.pick(Course { destination })
      on.pick()
    }
  >
    <Profile destination={destination}/>
    <b>{name}</b>
    <small><StarsAndScore best={saved.records.best(destination.id())}/></small>
  </button>
}

view Profile(destination: Destination) {
  tunnel = destination.tunnel()

  <svg
    class="profile"
    data-rock={destination.rock().name}
    viewBox="0 0 {tunnel.length()} 10"
    preserveAspectRatio="none"
    aria-hidden="true"
  >
    for at, column in tunnel.columns key at {
      top = if column.has_high_roof { 1 } else { 4 }
      bottom = if column.has_deep_bed { 9 } else { 7 }
      <rect x={at} y={top} width="1" height={bottom - top}/>
    }
  </svg>
}
