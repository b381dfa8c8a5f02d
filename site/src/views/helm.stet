// The controls under the canvas. The keyboard is also the published chart of the letters' shapes.
import icons { Icon }
import ../game
import ../rules/letters { Letter, Shape, shape_of }

pub view Helm() {
  <p class="advice {game.advice.tone.name}" role="status">{game.advice.text}</p>
  <div class="controls">
    <Legend shape={:tall}>"raise the mast. They need a high roof, and light lanterns."</Legend>
    <Keyboard/>
    <Legend shape={:deep}>"drop the keel. They need deep water, and dredge up coins."</Legend>
  </div>
}

view Legend(shape: Shape, children: view()) {
  <p class="legend"><ShapeLetters shape={shape}/>" "children()</p>
}

view ShapeLetters(shape: Shape) {
  <b class="letters" data-shape={shape.name}>{shape.letters().map(it => "{Char(it)}").join(" ")}</b>
}

// Its keys are left out of the tab order, since anyone who has a Tab key has the real ones.
view Keyboard() {
  <div class="keyboard" role="group" aria-label="Keyboard">
    <div><Keys letters="qwertyuiop"/></div>
    <div><Keys letters="asdfghjkl"/></div>
    <div>
      <Keys letters="zxcvbnm"/>
      <button
        class="key broad"
        tabindex="-1"
        aria-label="Backspace"
        on.click={
          game.back_up()
          game.take_focus()
        }
      >
        <Icon name={icons.delete}/>
      </button>
    </div>
    <div>
      <button
        class="key space"
        tabindex="-1"
        on.click={
          game.finish_word()
          game.take_focus()
        }
      >
        "Space"
      </button>
    </div>
  </div>
}

view Keys(letters: Str) {
  for letter in letters.bytes { <Key letter={letter}/> }
}

view Key(letter: Letter) {
  shape = shape_of(letter)
  fits = game.voyage.tunnel.column(game.voyage.position()).fits(shape)

  <button
    class="key"
    data-shape={shape.name}
    class.blocked={not fits}
    tabindex="-1"
    on.click={
      game.type_letter(letter)
      game.take_focus()
    }
  >
    "{Char(letter)}"
  </button>
}
