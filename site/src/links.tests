// The rules' own tests run as native code. These check that the browser digs the same tunnels.
import test_tabs { BrowserTab, css, open_blank_tab, wait }
import ./player { bests_json, open_game, pick, stored_bests, type_keys }
import ./rules/advice { describe_ahead }
import ./rules/destination { Destination }
import ./rules/score { diggers_score }
import ./rules/voyage { Voyage }

with test_tabs

fn linked_id(tab: BrowserTab) -> Text { tab.address().replace("/?tunnel=", "") }

test "a link opens the tunnel that its id names, and the best is saved under that id" {
  set_time_limit(120s)
  id = each("2027-01-08", "99999")
  var voyage = Voyage(Destination.from_id(id)?.tunnel() else panic("that's a valid id"))
  tab = open_game(address: "/?tunnel={id}")
  for word in copy voyage.tunnel.route.words {
    expect tab.name_of(css("canvas")) == describe_ahead(voyage)
    type_keys(tab, "{word} ")
    for letter in word.bytes { voyage.type_letter(letter) }
    voyage.finish_word()
  }

  expect stored_bests(tab) == bests_json([(id, diggers_score(voyage.tunnel).total(), 3)])
  wait(1s)
  tab.click("Share")
  expect (tab.copied() else "").ends_with("/?tunnel={id}")
}

test "today's tunnel goes by the player's own date" {
  // A test's clock starts at 09:00 UTC on 2027-03-01.
  (zone, date) = each(("Europe/London", "2027-03-01"), ("Pacific/Honolulu", "2027-02-28"))
  tab = open_blank_tab()
  tab.set_time_zone(zone)
  tab.visit("/")
  pick(tab, "Today’s tunnel")
  expect linked_id(tab) == date
}

test "each uncharted tunnel is drawn afresh, but starting over keeps it" {
  set_time_limit(120s)
  tab = open_game()
  var ids = Set<Text>()
  for _ in 0..3 {
    pick(tab, "An uncharted tunnel")
    id = linked_id(tab)
    tab.click("Start over")
    expect linked_id(tab) == id and tab.is_visible("Uncharted no. {id}")
    ids.add(id)
  }

  expect ids.size == 3
}
