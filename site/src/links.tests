// The rules' own tests run as native code. These check that the browser digs the same tunnels.
import test_tabs { css, wait }
import ./player { bests_json, open_game, pick, stored_bests, type_keys }
import ./rules/advice { describe_ahead }
import ./rules/destination { Destination }
import ./rules/score { diggers_score }
import ./rules/voyage { Voyage }

with test_tabs

test "a link opens the tunnel that its id names, and the best is saved under that id" {
  set_time_limit(120s)
  id = each("2027-01-08", "99999")
  var voyage = Voyage(Destination.from_id(id)?.tunnel() else panic("that's a valid id"))
  tab = open_game(address: "/?tunnel={id}")
  for word in copy voyage.tunnel.route.words {
    expect tab.name_of(css("canvas")) == describe_ahead(voyage)
    type_keys(tab, "{word} ")
    for letter in word.bytes { voyage.type_letter(letter) }
    voyage.finish_word()
  }

  expect stored_bests(tab) == bests_json([(id, diggers_score(voyage.tunnel).total(), 3)])
  wait(1s)
  tab.click("Share")
  expect (tab.copied() else "").ends_with("/?tunnel={id}")
}

test "a tunnel off the canal is the same after a reload" {
  (button, title) =
    each(("Today’s tunnel", "Daily tunnel "), ("An uncharted tunnel", "Uncharted no. "))
  tab = open_game()
  pick(tab, button)
  ahead = tab.name_of(css("canvas"))
  tab.reload()
  expect tab.has_text(css("hgroup"), title) and tab.name_of(css("canvas")) == ahead
}
