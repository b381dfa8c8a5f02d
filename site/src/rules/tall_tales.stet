// Makes up a sentence to carve a new tunnel around.
import random { Rng }

// No word is in two of these lists, so a sentence that draws on each never repeats one.
const moods = "sleepy jolly grumpy hungry plucky quiet curious nervous proud young shy giddy brave dapper polite soggy eager merry"
const creatures = "otters herons pirates frogs badgers ducklings poets geese newts goblins sailors magpies voles typists swans puppies wizards penguins"
const deeds = "drifted paddled sang danced gossiped napped splashed tiptoed juggled yawned rowed played argued whispered waltzed jumped snored giggled"
const wheres = "under past beyond among beside near around behind upon beneath by amid"
const looks = "mossy foggy crumbling golden narrow dripping ancient purple rusty moonlit empty gloomy frozen painted hidden mighty creaking icy"
const places = "bridges arches quays willows barges caverns gates chimneys pillars orchards jetties steps chapels gardens ponds cottages ruins lagoons"
const joins = "while and until as because before although"

// Gives a sentence such as "shy otters sang under icy arches while proud geese rowed by empty
// quays".
pub fn tell(edit rng: Rng) -> Text {
  var first = List<Text>(), second = List<Text>()
  for choices in [moods, creatures, deeds, wheres, looks, places] {
    pair = pick(choices, 2, edit rng)
    first.push(pair[0])
    second.push(pair[1])
  }

  (first + pick(joins, 1, edit rng) + second).join(" ")
}

fn pick(choices: Str, count: Size, edit rng: Rng) -> List<Text> {
  rng.sample(choices.words().list(), count).map(word => "{word}")
}
