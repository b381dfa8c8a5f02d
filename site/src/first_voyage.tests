// Plays the first voyage in README.md, step by step.
import test_tabs { css, wait }
import ./player { advice, caption, gauges, logbook, open_game, type_keys }

with test_tabs

const readme: Str = embed "../../README.md"

// Each of these gives its text back, having checked that README.md still has it.
fn told(text: Str) -> Text {
  expect readme.contains("`{text}`")
  text
}

fn quoted(text: Str) -> Text {
  expect readme.contains("\"{text}\"")
  text
}

test "the first voyage in README.md goes as it's shown" {
  set_time_limit(120s)
  tab = open_game()
  expect caption(tab) == "Duckling Cut"
  expect advice(tab) == quoted("Type a word to set off. Make letter 4 tall for a lantern.")

  type_keys(tab, told("b"))
  expect gauges(tab) == "0/39 0/3 0/3 4/5 0"
  expect advice(tab) == quoted("Clonk! The b struck the roof. Press Backspace.")

  tab.press("backspace")
  expect tab.texts(css(".blocked")).sorted().join("") == "bdfhklt"

  type_keys(tab, told("a") + " ")
  expect gauges(tab) == "1/39 0/3 0/3 4/5 1" and logbook(tab) == [quoted("a +1")]

  type_keys(tab, told("little"))
  expect gauges(tab) == "7/39 1/3 0/3 4/5 16"
  expect advice(tab) == quoted("Press Space to finish “little”.")

  tab.press("space")
  expect gauges(tab) == "7/39 1/3 0/3 4/5 37"
  expect advice(tab) == quoted("3,835 words fit. Make letter 4 deep for a coin.")

  type_keys(tab, told("grey") + " ")
  expect gauges(tab) == "11/39 1/3 1/3 4/5 72"

  type_keys(tab, told("?"))
  expect tab.texts(css(".hint b")) == [quoted("crisp"), quoted("annoy"), quoted("scrape")]

  type_keys(tab, told("duck paddles under the low bridge") + " ")
  expect tab.is_visible(quoted("Daylight! You scored 238."))
  expect tab.texts(css(".awards .earned")) == ["Got through", "Every lantern and coin"]
  expect tab.is_visible(quoted("That scores 238. You matched them."))

  wait(1s)
  tab.press("enter")
  expect caption(tab) == quoted("Miller’s Arch")
}
