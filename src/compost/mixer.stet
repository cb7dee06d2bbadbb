// Chooses the next mix to build. search.stet finds the one with the most food, splitting.stet gives
// a row its share if that needs several, and sparing.stet changes its dry material if it would
// lower the capacity. Whatever they suggest has to pass the exact check in offers.stet.
import ./blend { Part, Ranges }
import ./offers { Offer, is_sound }
import ./sparing { Outlook }
import ./splitting { next_row }
import ./weights { Kg }

// Returns the next of the mixes that together have as much of the food as can be mixed, or none if
// it found none with any. It then keeps what it can of the capacity, and then spares the wood. Of
// two lots that are alike, it uses the first.
pub fn propose(offers: [Offer], ranges: Ranges, max_kg: Kg, outlook: Outlook) -> List<Part>? {
  claim if result is some(mix) { is_sound(mix, offers, ranges, max_kg) }
  claim if result is some(mix) {
    any at, part in mix { offers[at].source == :food and part.kg > 0 }
  }

  lightest = try next_row(offers, ranges, max_kg)
  mix = outlook.improve_on(lightest, offers, ranges, max_kg) else lightest
  for at, part in mix {
    if offers[at].source == :food and part.kg > 0 { return mix }
  }

  none
}
