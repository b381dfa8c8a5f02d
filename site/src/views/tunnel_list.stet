// The dialog for choosing a tunnel. Any of them can be picked at any time.
import icons { Icon }
import locale
import ../game
import ../rules/canal { Stop }
import ../rules/course { Course }
import ../rules/destination { off_the_canal }
import ../saved
import ./best { StarsAndScore }
import ./panel { Panel }

pub view TunnelList(on.close) {
  var today = locale.local_date(Clock.now())
  var has_locks = game.course.has_locks

  <Panel title="Tunnels" on.close={on.close()}>
    <p>"Tunnels further along the canal tend to have less room to spare."</p>
    <label class="locks">
      <input
        type="checkbox"
        role="switch"
        aria-describedby="about-locks"
        checked={edit @has_locks}
      />
      "Locks"
    </label>
    <p id="about-locks">
      "Adds gates that only a tall or a deep letter opens, and keeps separate bests."
    </p>
    <div class="tunnels">
      for stop in Stop.all {
        <TunnelButton
          course={Course { destination: :canal(stop), has_locks: @has_locks }}
          name="{stop.number()}. {stop.title}"
          on.pick={on.close()}
        />
      }
    </div>
    <h3>"Off the canal"</h3>
    <div class="tunnels">
      for destination in off_the_canal(game.course.destination, @today) key destination.id() {
        is_today = destination is :daily(date) and date == @today
        <TunnelButton
          course={Course { destination, has_locks: @has_locks }}
          name={if is_today { "Today’s tunnel" } else { destination.title() }}
          on.pick={on.close()}
        />
      }
      <button
        class="plain"
        aria-label="An uncharted tunnel"
        on.click={
          game.sail_uncharted(@has_locks)
          on.close()
        }
      >
        <Icon name={icons.dices}/>
        <b>"An uncharted tunnel"</b>
        <small>"Freshly dug every time"</small>
      </button>
    </div>
  </Panel>
}

view TunnelButton(course: Course, name: Str, on.pick) {
  <button
    class="plain"
    aria-current={if course.destination == game.course.destination { "true" }}
    on.click={
      game.pick(course)
      on.pick()
    }
  >
    <Profile course={course}/>
    <b>{name}</b>
    <small><StarsAndScore best={saved.bests.of(course.id())}/></small>
  </button>
}

view Profile(course: Course) {
  tunnel = course.tunnel()

  <svg
    class="profile"
    data-rock={course.destination.rock().name}
    viewBox="0 0 {tunnel.length()} 10"
    preserveAspectRatio="none"
    aria-hidden="true"
  >
    for at, column in tunnel.columns key at {
      top = if column.has_high_roof { 1 } else { 4 }
      bottom = if column.has_deep_bed { 9 } else { 7 }
      <rect x={at} y={top} width="1" height={bottom - top}/>
      if column.gate is some(gate) {
        y = if gate == :tall { 0 } else { 4 }
        <rect class="gate" data-shape={gate.opened_by.name} x={at} y={y} width="1" height="6"/>
      }
    }
  </svg>
}
