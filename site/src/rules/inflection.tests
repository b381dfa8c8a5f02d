test "nouns take their plurals" {
  forms = ["boat", "arch", "fox", "ferry", "quay", "goose/geese"].flat_map(noun_forms)
  expect forms.join(" ") == "boat boats arch arches fox foxes ferry ferries quay quays goose geese"
}

test "regular verbs take their endings" {
  expect verb_forms("sail") == ["sail", "sails", "sailing", "sailed"]
  expect verb_forms("glide") == ["glide", "glides", "gliding", "glided"]
  expect verb_forms("carry") == ["carry", "carries", "carrying", "carried"]
  expect verb_forms("sway") == ["sway", "sways", "swaying", "swayed"]
  expect verb_forms("tie") == ["tie", "ties", "tying", "tied"]
  expect verb_forms("free") == ["free", "frees", "freeing", "freed"]
}

test "a last letter doubles after one short vowel, or where the list says so" {
  expect verb_forms("drip") == ["drip", "drips", "dripping", "dripped"]
  expect verb_forms("squat") == ["squat", "squats", "squatting", "squatted"]
  expect verb_forms("admit+") == ["admit", "admits", "admitting", "admitted"]
  expect verb_forms("open") == ["open", "opens", "opening", "opened"]
  expect verb_forms("row") == ["row", "rows", "rowing", "rowed"]
}

test "a last l is both single and doubled only after a weak vowel" {
  stem = each("label", "dial", "fuel", "equal", "pencil", "gambol")
  expect verb_forms(stem)[2..] == ["{stem}ing", "{stem}ed", "{stem}ling", "{stem}led"]
  others =
    ["compel+", "gel", "sail", "call", "curl", "howl"].flat_map(it => verb_forms(it)[3..].list())
  expect others == ["compelled", "gelled", "sailed", "called", "curled", "howled"]
}

test "a verb that ends in ic takes a k before -ing and -ed" {
  stem = each("panic", "picnic", "mimic", "frolic", "traffic", "magic")
  expect verb_forms(stem) == [stem, "{stem}s", "{stem}king", "{stem}ked"]
}

test "a c after a consonant takes no k" {
  expect verb_forms("arc") == ["arc", "arcs", "arcing", "arced"]
  expect verb_forms("sync") == ["sync", "syncs", "syncing", "synced"]
}

test "irregular forms take the place of regular ones" {
  expect verb_forms("swim/swam/swum") == ["swim", "swims", "swimming", "swam", "swum"]
  expect verb_forms("begin+/began") == ["begin", "begins", "beginning", "began"]
  expect adjective_forms("good/better/best") == ["good", "better", "best"]
}

test "adjectives compare" {
  forms = ["deep", "wide", "wet", "misty"].flat_map(adjective_forms)
  expect forms.join(" ")
    == "deep deeper deepest wide wider widest wet wetter wettest misty mistier mistiest"
}
