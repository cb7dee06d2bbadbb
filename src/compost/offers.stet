// What a mix may draw on, and the exact check that each mix has to pass. The searches work in
// floats, so they only suggest amounts, and this check decides whether those will do.
import ./blend { Part, Ranges }
import ./weights { Kg }

// An offer is a lot, or food that's expected but hasn't come yet.
pub type Source = food | woody | coarse | expected
pub data Offer { source: Source, on_hand: Part }

// A mix has one part for each offer, which may weigh nothing.
pub spec fn is_sound(mix: [Part], offers: [Offer], ranges: Ranges, max_kg: Int) -> Bool {
  blend.mix_fits(ranges, mix)
    and mix.sum(part => part.kg) <= max_kg
    and mix.size == offers.size
    and every at, part in mix {
      part.analysis == offers[at].on_hand.analysis and part.kg <= offers[at].on_hand.kg
    }
}

internal fn passes_check(mix: [Part], offers: [Offer], ranges: Ranges, max_kg: Kg) -> Bool {
  claim result == is_sound(mix, offers, ranges, max_kg)

  if mix.size != offers.size { return false }
  for at, part in mix {
    on_hand = offers[at].on_hand
    if part.analysis != on_hand.analysis or part.kg > on_hand.kg { return false }
  }

  ranges.allow(mix) and mix.sum(part => part.kg) <= max_kg
}

internal fn food_in(mix: [Part], offers: [Offer]) -> Int {
  var kg = 0
  for at, part in mix {
    if offers[at].source == :food { kg += part.kg }
  }

  kg
}

internal fn left_after(mix: [Part], offers: [Offer]) -> List<Offer> {
  var left = copy offers
  for at, part in mix { left[at].on_hand.kg -= part.kg }
  left.filter(offer => offer.on_hand.kg > 0)
}
