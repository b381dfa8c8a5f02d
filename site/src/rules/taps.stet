// Puts taps on the screen's keyboard in the order that the fingers landed. A key can't count as its
// finger lands, since that may be the start of a swipe.
import ./game_key { GameKey }

// `finger` is none once the tap is sure to count. A browser may give its number to the next finger.
pub data Tap { key: GameKey, finger: Int? }

// The taps that haven't counted yet, oldest first.
pub type Taps { pub readonly waiting: List<Tap> }

pub fn Taps.new() -> Taps { Taps { waiting: [] } }

pub spec fn Taps.keys(self) -> [GameKey] { @waiting.map(tap => tap.key) }

pub fn Taps.is_waiting_for(self, finger: Int) -> Bool { @waiting.any(tap => tap.finger == finger) }

pub fn Taps.land(edit self, finger: Int, key: GameKey) {
  claim @waiting == old @waiting + [Tap { key, finger }]

  @waiting.push(Tap { key, finger })
}

pub fn Taps.lift(edit self, finger: Int) {
  claim @keys() == old @keys()
  claim every at, tap in old @waiting {
    @waiting[at].finger == if tap.finger == finger { none } else { tap.finger }
  }

  @waiting =
    @waiting.map(tap => if tap.finger == finger { Tap { ..tap, finger: none } } else { tap })
}

pub fn Taps.cancel(edit self, finger: Int) {
  claim @waiting == (old @waiting).filter(tap => tap.finger != finger)

  @waiting.retain(tap => tap.finger != finger)
}

// Takes the keys that come before the first finger that's still down.
pub fn Taps.take_lifted(edit self) -> List<GameKey> {
  claim result + @keys() == old @keys() and @waiting == (old @waiting)[result.size..]
  claim every tap in (old @waiting)[..result.size] { tap.finger is none }
  claim @waiting.is_empty() or @waiting[0].finger is not none

  @take_first(@waiting.find_where(tap => tap.finger is not none) else @waiting.size)
}

// Takes the keys up to the last that has lifted, even if earlier fingers are still down.
pub fn Taps.take_overdue(edit self) -> List<GameKey> {
  claim result + @keys() == old @keys() and @waiting == (old @waiting)[result.size..]
  claim every tap in @waiting { tap.finger is not none }
  claim result.is_empty() or (old @waiting)[result.size - 1].finger is none

  last = @waiting.find_last_where(tap => tap.finger is none) else return []
  @take_first(last + 1)
}

pub fn Taps.take_all(edit self) -> List<GameKey> {
  claim result == old @keys() and @waiting.is_empty()

  @take_first(@waiting.size)
}

fn Taps.take_first(edit self, count: Size) -> List<GameKey> {
  require count <= @waiting.size

  keys = @waiting[..count].map(tap => tap.key)
  @waiting.remove_range(0, count)
  keys
}
