// The controls under the canvas. The keyboard is also the published chart of the letters' shapes.
import browser
import icons { Icon }
import ../game
import ../heron
import ../input/screen_keys
import ../rules/game_key { GameKey }
import ../rules/letters { Shape, shape_of }

pub view Helm() {
  <p class="advice {game.advice.tone.name}" role="status">{game.advice.text}</p>
  <div class="controls">
    <Legend shape={:tall}>"raise the mast. They need a high roof, and light lanterns."</Legend>
    <Keyboard/>
    <Legend shape={:deep}>"drop the keel. They need deep water, and dredge up coins."</Legend>
  </div>
}

view Legend(shape: Shape, children: view()) {
  <p class="legend"><ShapeLetters shape={shape}/>" "children()</p>
}

pub view ShapeLetters(shape: Shape) {
  <b class="letters" data-shape={shape.name}>{shape.letters().map(it => "{Char(it)}").join(" ")}</b>
}

view Keyboard() {
  <div
    class="keyboard"
    role="group"
    aria-label="Keyboard"
    on.mount={screen_keys.follow_fingers(element)}
  >
    <div><LetterKeys letters="qwertyuiop"/></div>
    <div><LetterKeys letters="asdfghjkl"/></div>
    <div>
      <LetterKeys letters="zxcvbnm"/>
      <Key class="broad" aria-label="Backspace" which={:backspace}>
        <Icon name={icons.delete}/>
      </Key>
    </div>
    <div>
      <Key class="broad" disabled={heron.hints_left == 0} which={:hint}>
        "Hint ({heron.hints_left})"
      </Key>
      <Key class="space" which={:space}>"Space"</Key>
    </div>
  </div>
}

view LetterKeys(letters: Str) {
  next_column = game.voyage.tunnel.column(game.voyage.position())

  for letter in letters.bytes {
    shape = shape_of(letter)
    <Key
      data-shape={shape.name}
      class.blocked={not next_column.admits(shape)}
      which={:letter(letter)}
    >
      "{Char(letter)}"
    </Key>
  }
}

// Keys are left out of the tab order, since anyone who has a Tab key has the real ones.
view Key(which: GameKey, children: view(), ...button) {
  <button
    ...
    class="key"
    tabindex="-1"
    on.mount={screen_keys.hear_landings(element, which)}
    on.click={screen_keys.click(which)}
  >
    children()
  </button>
}
