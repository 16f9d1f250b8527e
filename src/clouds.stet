// The cloud cards.

pub table Kind | letter: Str {
  anvil        | "A"
  billow       | "B"
  curl         | "C"
  fleece       | "F"
  haze         | "H"
  mackerel     | "M"
  scud         | "S"
  veil         | "V"
}

// A pipe puffs nothing higher than this. Higher clouds only come from drifting.
pub const highest_puff = 12

// Two steps above the highest puff, so that every fresh cloud can pass both rivals before it rains,
// except in a downpour.
pub const highest = 14

pub type Height = Int where 1 <= it <= highest

// A cloud's height is also its weight.
pub data Cloud { kind: Kind, height: Height }

pub Cloud is Shown {
  fn text(self) -> Text { "{@kind.letter}{@height}" }
}

// Reads a name such as F7 or f7.
pub fn parse(name: Str) -> Cloud? {
  upper = name.upper_ascii()
  for kind in Kind.all {
    if upper.strip_prefix(kind.letter) is some(digits) {
      return Cloud { kind, height: try Height.of(try digits.parse_digits(10)) }
    }
  }

  none
}

// One cloud of each kind at each height that a pipe can puff.
pub fn full_pouch() -> List<Cloud> {
  claim result.size == 96
  claim every cloud: Cloud { result.count_of(cloud) == Int(cloud.height <= 12) }

  var pouch = List<Cloud>()
  for kind in Kind.all {
    for height in 1..=highest_puff { pouch.push(Cloud { kind, height }) }
  }

  pouch
}

// The hand with one copy of this cloud taken out.
pub fn without(hand: [Cloud], cloud: Cloud) -> List<Cloud> {
  require hand.has(cloud)

  claim result.size == hand.size - 1
  claim is_permutation(result + [cloud], hand)

  var rest = copy hand
  rest.remove(hand.find(cloud) else panic("the hand has this cloud"))
  rest
}
