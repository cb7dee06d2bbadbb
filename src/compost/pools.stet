// Lots that are alike are searched as one pool, since the choice between them makes no difference.
import ./blend { Analysis, Part }
import ./offers { Offer, Source }
import ./weights { Kg }

internal fn pooled(offers: [Offer]) -> List<Offer> {
  var pools = Map<(Source, Analysis), Kg>()
  for offer in offers {
    pools.get_or_insert((offer.source, offer.on_hand.analysis), 0) += offer.on_hand.kg
  }

  pools.map((key, kg) => Offer { source: key.0, on_hand: Part { analysis: key.1, kg } })
}

// Draws each pool's part of a mix from its lots, in order.
internal fn unpooled(parts: [Part], pools: [Offer], offers: [Offer]) -> List<Part> {
  var to_draw = Map<(Source, Analysis), Kg>()
  for at, part in parts { to_draw[(pools[at].source, part.analysis)] = part.kg }

  var mix = List<Part>()
  for offer in offers {
    edit wanted =
      to_draw.get((offer.source, offer.on_hand.analysis)) else panic("each lot is in a pool")
    kg = min(wanted, offer.on_hand.kg)
    wanted -= kg
    mix.push(Part { ..offer.on_hand, kg })
  }

  mix
}
