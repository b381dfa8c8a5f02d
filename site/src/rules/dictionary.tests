test "the list is large, in order, and spelled in small letters alone" {
  expect words.size > 15_000
  for i in 1..words.size { expect words[i - 1] < words[i] }
  for word in words {
    expect word.size > 0 and word.bytes.all(letter => letter is 'a'..='z')
  }
}

test "every listed word is found" {
  for word in words { expect has(word) }
}

test "everyday words are there in all their forms" {
  expect has(each("a", "i", "the", "boats", "geese", "swam", "gliding", "deepest", "zoos"))
}

test "nonsense and wrong forms aren't words" {
  expect not has(each("", "b", "boa ", "Boat", "gooses", "swimmed", "zzz"))
}

test "words that break the usual rules are spelled properly" {
  (right, wrong) = each(
    ("lochs", "loches"),
    ("epochs", "epoches"),
    ("unplugged", "unpluged"),
    ("unplugging", "unpluging"),
  )

  expect has(right) and not has(wrong)
}

test "plain words are listed with their usual forms" {
  plain = """
    consciousness nervousness seriousness reassurance reassurances responsibility responsibilities
    beautifully strew strews strewing strewed strewn ascender ascenders descender descenders
    mesmerize mesmerizes mesmerizing mesmerized reread rereads rereading thirteenth
    panic panics panicking panicked picnic picnics picnicking picnicked
    mimic mimics mimicking mimicked frolic frolics frolicking frolicked
    kneeled speeded strived quizzing vetoing singes singeing
    """

  expect plain.words().list().filter(word => not has(word)) == []
  expect ["panicing", "picniced", "panicks", "rereaded"].filter(word => has(word)) == []
}

// This is the search that How to play makes.
fn is_found(word: Str) -> Bool { has(word) and starting_with(word).first() == word }

test "both travelled and traveled are listed, and so are verbs like it" {
  stems = """
    cancel dial duel equal fuel label level marvel model pedal quarrel revel rival shovel shrivel
    signal spiral swivel total travel tunnel unravel
    """

  forms = stems.words().list().flat_map(it => ["{it}ed", "{it}led", "{it}ing", "{it}ling"])
  expect forms.filter(word => not is_found(word)) == []
  expect starting_with(each("compeled", "controled", "rebeled", "sailled")).is_empty()
}

test "long everyday words are listed with their usual forms" {
  nouns_with_s = """
    accommodation administration calculation championship concentration consideration determination
    disappointment distribution encouragement granddaughter grandparent investigation membership
    motorcycle neighbourhood opposition organisation production qualification recommendation
    refrigerator registration representative satisfaction supermarket toothpaste
    """

  rest = """
    additional appropriate approximately dwarfs dwarves environmental hairbrush hairbrushes
    historical mathematics shier shiest shyer shyest surprisingly toothbrush toothbrushes
    transportation unanimous uncomfortable unemployment unfinished
    """

  forms = nouns_with_s.words().list().flat_map(it => ["{it}", "{it}s"])
  expect forms.filter(word => not is_found(word)) == []
  expect rest.words().list().filter(word => not is_found(word)) == []
}

test "every number has its ordinal, and that has its plural" {
  ordinals = """
    first second third fourth fifth sixth seventh eighth ninth tenth eleventh twelfth thirteenth
    fourteenth fifteenth sixteenth seventeenth eighteenth nineteenth twentieth thirtieth fortieth
    fiftieth sixtieth seventieth eightieth ninetieth hundredth thousandth millionth billionth
    """

  expect ordinals.words().list().filter(word => not (has(word) and has("{word}s"))) == []
}

test "a verb with a prefix doubles its last letter just when the plain verb does" {
  with_ing = Map.of(verbs.words().list().map(verb_forms), forms => (forms[0], forms[2]))
  for prefix in "be de dis em en for fore mis out over re un under up with".words() {
    for stem, form in with_ing {
      longer = with_ing.get("{prefix}{stem}") else continue
      expect longer == "{prefix}{form}"
    }
  }
}

// Spelling doesn't tell the ch of "arch" from that of "monarch", unless it follows n or t. So say a
// new stem aloud, and either add it here or give its plural in the list.
const soft_ch_stems = """
  approach arch attach beach beech belch birch bleach breach brooch church coach couch crouch detach
  enrich grouch gulch larch leach leech lurch march ostrich parch peach perch poach pooch porch pouch
  preach reach research roach scorch screech sandwich search slouch speech squelch starch teach torch
  touch vouch
  """

test "a stem that ends in ch takes -es just when that's soft" {
  soft = soft_ch_stems.words().list()
  all = nouns.words().list().map(noun_forms) + verbs.words().list().map(verb_forms)
  for forms in all.filter(it => it[0].ends_with("ch")) {
    stem = forms[0]
    is_soft = stem.ends_with("nch") or stem.ends_with("tch") or soft.has(stem)
    expect forms[1] == if is_soft { "{stem}es" } else { "{stem}s" }
  }
}

// British and American spelling agree on a last l that follows a long vowel or a stressed one. So
// say a new verb aloud, and add it here if it's one of those.
const long_l_stems = """
  ail appeal assail avail bail boil broil coil conceal cool deal derail detail drool email entail fail
  feel flail foil fool foul hail haul heal heel jail keel kneel mail maul nail oil peal peel pool
  prevail rail recoil reel repeal reveal sail school seal soil spoil spool squeal steal tail toil
  trail uncoil unseal unveil veil wail wheel
  """

const stressed_l_stems = "compel control dispel excel expel impel patrol propel rebel repel"

test "every verb has its last l both single and doubled, just where the two spellings differ" {
  var missing = List<Text>(), misspelled = List<Text>()
  for forms in verbs.words().list().map(verb_forms) {
    stem = forms[0]
    if not ["al", "el", "il", "ol", "ul"].any(ending => stem.ends_with(ending)) { continue }
    (single, doubled) = (["{stem}ed", "{stem}ing"], ["{stem}led", "{stem}ling"])
    if long_l_stems.words().has(stem) {
      misspelled.append(doubled.filter(has))
    } else if stressed_l_stems.words().has(stem) {
      misspelled.append(single.filter(has))
      missing.append(doubled.filter(word => not has(word)))
    } else {
      missing.append((single[..] + doubled[..]).filter(word => not has(word)))
    }
  }

  expect missing == [] and misspelled == []
}

test "a prefix finds just what a plain search does" {
  prefix = each("", "a", "cana", "canal", "qx", "zucchini", "zz")
  expect starting_with(prefix) == words.filter(word => word.starts_with(prefix))
}
