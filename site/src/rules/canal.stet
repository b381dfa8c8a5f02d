// The twelve named tunnels, in the order that the canal passes through them.

pub type Rock = brick | moss | slate | salt | ice

pub table Stop | title: Str        | rock: Rock | spare_room: F64 {
  duckling     | "Duckling Cut"    | :brick     | 0.6
  miller       | "Miller’s Arch"   | :brick     | 0.55
  heron        | "Heron’s Gap"     | :slate     | 0.5
  mossy        | "The Mossy Mile"  | :moss      | 0.45
  smugglers    | "Smugglers’ Run"  | :slate     | 0.4
  leggers      | "Leggers’ Rest"   | :brick     | 0.35
  belfry       | "The Belfry"      | :slate     | 0.3
  salt         | "Salt Gallery"    | :salt      | 0.25
  frost        | "Frost Hollow"    | :ice       | 0.2
  glowworm     | "Glowworm Grotto" | :moss      | 0.15
  narrows      | "The Narrows"     | :salt      | 0.1
  dark         | "The Long Dark"   | :slate     | 0.0
}

// The words that each tunnel is carved around. The player sees them after getting through.
pub table inscription(stop: Stop) -> Str {
  :duckling  => "a little grey duck paddles under the low bridge"
  :miller    => "our sleepy miller keeps his best pony on a barge"
  :heron     => "one grey heron stands guard by the quiet lock all evening"
  :mossy     => "soft green moss creeps over every damp brick and drips upon your hat"
  :smugglers => "smugglers hid brandy and copper coins where only blind fish would go"
  :leggers   => "two tired men lay on planks and pushed a heavy boat along with their boots"
  :belfry    => "many small bats hang upside down dreaming of plump moths in a purple sky"
  :salt      => "pale crystals glitter like frozen stars as we glide past empty forgotten mines"
  :frost     => "winter hangs sharp icicles above black water so keep low and sip your ginger tea"
  :glowworm  => "tiny glowing worms spin silver threads over anyone patient enough to drift by"
  :narrows   => "nervous pilots squeeze through narrow gaps with one oar as icy waves slap both sides"
  :dark      => "every journey through darkness ends in morning so type bravely captain for day is near"
}

pub fn Stop.number(self) -> Int { Int(self) + 1 }
