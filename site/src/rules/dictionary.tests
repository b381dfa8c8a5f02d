test "the list is large, in order, and spelled in small letters alone" {
  expect words.size > 15_000
  for i in 1..words.size { expect words[i - 1] < words[i] }
  for word in words {
    expect word.size > 0 and word.bytes.all(letter => letter is 'a'..='z')
  }
}

test "every listed word is found" {
  for word in words { expect has(word) }
}

// Those of these words that a voyage would refuse, or that the search in How to play wouldn't find.
fn missing_from_list(wanted: [Text]) -> List<Text> {
  wanted.filter(word => not has(word) or starting_with(word).first() != word)
}

// When a word turns out to be missing, add each of its forms here, in alphabetical order.
const everyday_words = """
  a accommodation accommodations additional administration administrations appropriate
  approximately ascender ascenders beautifully boats calculation calculations championship
  championships concentration concentrations consciousness consideration considerations deepest
  descender descenders determination determinations disappointment disappointments distribution
  distributions dwarfs dwarves encouragement encouragements environmental frolic frolicked
  frolicking frolics geese gliding granddaughter granddaughters grandparent grandparents hairbrush
  hairbrushes historical i investigation investigations kneeled mathematics membership memberships
  mesmerize mesmerized mesmerizes mesmerizing mimic mimicked mimicking mimics motorcycle
  motorcycles neighbourhood neighbourhoods nervousness opposition oppositions organisation
  organisations panic panicked panicking panics picnic picnicked picnicking picnics production
  productions qualification qualifications quizzing reassurance reassurances recommendation
  recommendations refrigerator refrigerators registration registrations representative
  representatives reread rereading rereads responsibilities responsibility satisfaction
  satisfactions seriousness shier shiest shyer shyest singeing singes speeded strew strewed
  strewing strewn strews strived supermarket supermarkets surprisingly swam the thirteenth
  toothbrush toothbrushes toothpaste toothpastes transportation unanimous uncomfortable
  unemployment unfinished vetoing zoos
  """

test "everyday words are listed, in all their forms" {
  expect missing_from_list(everyday_words.words().list().map(word => "{word}")) == []
}

test "nonsense and wrong forms aren't words" {
  expect not has(each("", "b", "boa ", "Boat", "gooses", "swimmed", "zzz"))
  expect ["panicing", "picniced", "panicks", "rereaded"].filter(word => has(word)) == []
}

test "words that break the usual rules are spelled properly" {
  (right, wrong) = each(
    ("lochs", "loches"),
    ("epochs", "epoches"),
    ("unplugged", "unpluged"),
    ("unplugging", "unpluging"),
  )

  expect missing_from_list([right]) == [] and not has(wrong)
}

test "both travelled and traveled are listed, and so are verbs like it" {
  stems = """
    cancel dial duel equal fuel label level marvel model pedal quarrel revel rival shovel shrivel
    signal spiral swivel total travel tunnel unravel
    """

  forms = stems.words().list().flat_map(it => ["{it}ed", "{it}led", "{it}ing", "{it}ling"])
  expect missing_from_list(forms) == []
  expect starting_with(each("compeled", "controled", "rebeled", "sailled")).is_empty()
}

test "every number has its ordinal, and that has its plural" {
  ordinals = """
    first second third fourth fifth sixth seventh eighth ninth tenth eleventh twelfth thirteenth
    fourteenth fifteenth sixteenth seventeenth eighteenth nineteenth twentieth thirtieth fortieth
    fiftieth sixtieth seventieth eightieth ninetieth hundredth thousandth millionth billionth
    """

  expect missing_from_list(ordinals.words().list().flat_map(it => ["{it}", "{it}s"])) == []
}

test "a verb with a prefix doubles its last letter just when the plain verb does" {
  with_ing = Map.of(verbs.words().list().map(verb_forms), forms => (forms[0], forms[2]))
  for prefix in "be de dis em en for fore mis out over re un under up with".words() {
    for stem, form in with_ing {
      longer = with_ing.get("{prefix}{stem}") else continue
      expect longer == "{prefix}{form}"
    }
  }
}

// Spelling doesn't tell the ch of "arch" from that of "monarch", unless it follows n or t. So say a
// new stem aloud, and either add it here or give its plural in the list.
const soft_ch_stems = """
  approach arch attach beach beech belch birch bleach breach brooch church coach couch crouch detach
  enrich grouch gulch larch leach leech lurch march ostrich parch peach perch poach pooch porch pouch
  preach reach research roach scorch screech sandwich search slouch speech squelch starch teach torch
  touch vouch
  """

test "a stem that ends in ch takes -es just when that's soft" {
  soft = soft_ch_stems.words().list()
  all = nouns.words().list().map(noun_forms) + verbs.words().list().map(verb_forms)
  for forms in all.filter(it => it[0].ends_with("ch")) {
    stem = forms[0]
    is_soft = stem.ends_with("nch") or stem.ends_with("tch") or soft.has(stem)
    expect forms[1] == if is_soft { "{stem}es" } else { "{stem}s" }
  }
}

// British and American spelling agree on a last l that follows a long vowel or a stressed one. So
// say a new verb aloud, and add it here if it's one of those.
const long_l_stems = """
  ail appeal assail avail bail boil broil coil conceal cool deal derail detail drool email entail fail
  feel flail foil fool foul hail haul heal heel jail keel kneel mail maul nail oil peal peel pool
  prevail rail recoil reel repeal reveal sail school seal soil spoil spool squeal steal tail toil
  trail uncoil unseal unveil veil wail wheel
  """

const stressed_l_stems = "compel control dispel excel expel impel patrol propel rebel repel"

test "every verb has its last l both single and doubled, just where the two spellings differ" {
  var missing = List<Text>(), misspelled = List<Text>()
  for forms in verbs.words().list().map(verb_forms) {
    stem = forms[0]
    if not ["al", "el", "il", "ol", "ul"].any(ending => stem.ends_with(ending)) { continue }
    (single, doubled) = (["{stem}ed", "{stem}ing"], ["{stem}led", "{stem}ling"])
    if long_l_stems.words().has(stem) {
      misspelled.append(doubled.filter(has))
    } else if stressed_l_stems.words().has(stem) {
      misspelled.append(single.filter(has))
      missing.append(missing_from_list(doubled))
    } else {
      missing.append(missing_from_list(single[..] + doubled[..]))
    }
  }

  expect missing == [] and misspelled == []
}

test "a prefix finds just what a plain search does" {
  prefix = each("", "a", "cana", "canal", "qx", "zucchini", "zz")
  expect starting_with(prefix) == words.filter(word => word.starts_with(prefix))
}
