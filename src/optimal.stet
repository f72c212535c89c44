// Proves that choosing piece by piece leaves no money on the table. None of this runs.
import ./plan { Decision, Portion, worth }

// Any way at all to cut a piece: one of its methods, by position, and a way for each portion of
// that method. A position that's out of range, or a way that's missing, stands for the first
// method.
pub spec data Way { method: Int, below: List<Way> }

// What a way brings in, worked out from the products and the labor alone.
spec fn earnings(decision: Decision, way: Way) -> Int {
  at = if 0 <= way.method < decision.options.size { way.method } else { 0 }
  option = decision.options[at]
  proceeds(option.portions, way.below, option.portions.size) - option.labor.exact()
}

// What the first `count` portions bring in.
spec fn proceeds(portions: [Portion], ways: [Way], count: Int) -> Int {
  if not 0 < count <= portions.size { return 0 }

  portion = portions[count - 1]
  way = ways.get(count - 1) else Way { method: 0, below: [] }
  own = if portion.fate is :divide(inner) { earnings(inner, way) } else { worth(portion) }
  proceeds(portions, ways, count - 1) + own
}

pub proof fn no_way_earns_more(decision: Decision, way: Way) {
  claim earnings(decision, way) <= decision.value.exact()

  at = if 0 <= way.method < decision.options.size { way.method } else { 0 }
  option = decision.options[at]
  no_portions_earn_more(option.portions, way.below, option.portions.size)
}

proof fn no_portions_earn_more(portions: [Portion], ways: [Way], count: Int) {
  require 0 <= count <= portions.size
  claim proceeds(portions, ways, count) <= portions[..count].sum(portion => worth(portion))

  if count > 0 {
    no_portions_earn_more(portions, ways, count - 1)
    if portions[count - 1].fate is :divide(inner) {
      no_way_earns_more(inner, ways.get(count - 1) else Way { method: 0, below: [] })
    }
  }
}
