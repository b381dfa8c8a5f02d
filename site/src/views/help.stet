// The rules, and a way to look in the word list. Each figure here comes from the rules' own code.
import ../heron { hints_per_voyage }
import ../rules/column { Prize }
import ../rules/dictionary
import ../rules/letters { Shape }
import ../rules/voyage { knocks_to_sink }
import ./helm { ShapeLetters }
import ./panel { Panel }

const most_matches_shown = 30

pub view Help(on.close) {
  <Panel title="How to play" on.close={on.close()}>
    <p>
      "Type words of your own choosing until the boat is through. Each letter moves it one column, and there’s no clock."
    </p>
    <ul class="shapes">
      <ShapeCard shape={:tall} name="Tall">
        "These need a high roof. A lantern is worth {Prize.lantern.points}."
      </ShapeCard>
      <ShapeCard shape={:small} name="Small">
        "These never hit rock. The dot on an i doesn’t count."
      </ShapeCard>
      <ShapeCard shape={:deep} name="Deep">
        "These need deep water. A coin is worth {Prize.coin.points}."
      </ShapeCard>
    </ul>
    <ul class="rules">
      <li><kbd>"Space"</kbd>" finishes a word, and takes no column. No word can be used twice."</li>
      <li>
        <kbd>"Backspace"</kbd>
        " reverses as far as you like, and "
        <kbd>"Esc"</kbd>
        " drops the word that you’re typing."
      </li>
      <li>
        <kbd>"?"</kbd>" asks the heron for words that fit, {hints_per_voyage} times a voyage."
      </li>
      <li>"A letter that hits rock is a knock, and {knocks_to_sink} knocks sink the boat."</li>
      <li>
        "Long words pay. Inside the tunnel, a word’s first letter scores 1, its second 2, and so on."
      </li>
      <li>
        "Switch on Locks in Tunnels to add gates. A tall gate ▲ opens for any tall letter, and a deep gate ▼ for any deep one. Another letter that clears the rock is only a bump: back off, at no cost to your hull or stars."
      </li>
      <li>
        "Locks can be switched on the way: flip the switch, and pick the marked tunnel to carry on. To add gates, your letters so far have to open any that you’ve reached."
      </li>
    </ul>
    <WordFinder/>
  </Panel>
}

view ShapeCard(shape: Shape, name: Str, children: view()) {
  <li>
    <small>"{name}: height {shape.height}, depth {shape.depth}"</small>
    <ShapeLetters shape={shape}/>
    <span>children()</span>
  </li>
}

view WordFinder() {
  var typed = ""

  <label>
    "Look in the list of {dictionary.words.size.with_commas()} words"
    <input
      placeholder="The start of a word"
      autocapitalize="none"
      autocomplete="off"
      value={edit @typed}
    />
  </label>
  <p class="matches" role="status">{list_matches(@typed.trim().lower_ascii())}</p>
}

fn list_matches(prefix: Str) -> Text {
  if prefix.is_empty() { return "" }
  matches = dictionary.starting_with(prefix)
  if matches.is_empty() { return "No word starts that way." }
  if matches.size <= most_matches_shown { return matches.join(", ") }
  "{matches[..most_matches_shown].join(", ")}, and {(matches.size - most_matches_shown).with_commas()} more"
}
