// How much more food the yard could mix with what it has in stock.
import ./blend { Analysis, Part, Ranges }
import ./offers { Offer }
import ./search { best_mix }
import ./weights { Kg }

// Says that a mix is in range, and is made of all the waiting food, dry material that's on hand,
// and lastly the new food.
spec fn makes_room(mix: [Part], food: Analysis, kg: Int, stock: [Offer], ranges: Ranges) -> Bool {
  blend.mix_fits(ranges, mix)
    and mix.size == stock.size + 1
    and mix[stock.size].analysis == food
    and mix[stock.size].kg == kg
    and every at, lot in stock {
      mix[at].analysis == lot.on_hand.analysis
        and mix[at].kg <= lot.on_hand.kg
        and (lot.source != :food or mix[at].kg == lot.on_hand.kg)
    }
}

// Returns how much more of one food could be mixed, up to `at_most`, along with all of the food
// that's waiting. That may take several rows, so their size doesn't come into it.
pub fn room_for(food: Analysis, at_most: Kg, stock: [Offer], ranges: Ranges) -> Kg {
  claim result <= at_most

  // The yard is never told to accept food that it couldn't mix.
  claim result == 0 or any mix: List<Part> { makes_room(mix, food, result, stock, ranges) }

  var offers = copy stock
  offers.push(Offer { source: :expected, on_hand: Part { analysis: food, kg: at_most } })
  max_kg = offers.sum(offer => offer.on_hand.kg)
  mix = best_mix(offers, ranges, max_kg, [:most(:food), :most(:expected)]) else return 0
  for at, lot in stock {
    if lot.source == :food and mix[at].kg < lot.on_hand.kg { return 0 }
  }

  mix[stock.size].kg
}
