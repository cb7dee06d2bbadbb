// A proposal as a hand gets it: which lots to draw on, and how much of each.
import json { Json }
import sql { Row }
import ./blend { Analysis, Part, Ranges, Summary }
import ./mixer
import ./offers { Offer }
import ./sparing { Outlook }
import ./weights { Kg, Portion, Weight }

pub data Ingredient { lot_id: Int, kg: Portion }
pub Ingredient is Json
pub Ingredient is Row

// With no row, the mix starts a new one.
pub data Mix { row_id: Int? = none, ingredients: List<Ingredient> }
pub Mix is Json

// `mix` can be posted as it is. Nothing is reserved until it is. A route can't edit a proposal.
pub type Proposal {
  pub readonly mix: Mix,
  pub readonly blend: Summary,
  pub readonly food_left_kg: Int,
}

pub Proposal is Json

// The lots are by their ids, oldest first. With no food ids, it's for all of the food. The last two
// are what the capacity to be kept is for, and its limit.
pub data Choices {
  lots: Map<Int, Offer>,
  food_ids: List<Int>,
  row_id: Int?,
  ranges: Ranges,
  max_kg: Weight,
  usual_food: Analysis,
  free_space_kg: Kg,
}

// ## What a hand would find, going only by the ids and the weights in the reply

spec fn fetched(ingredient: Ingredient, lots: Map<Int, Offer>) -> Part {
  nothing = Analysis { moisture_percent: 0, carbon_percent: 1, nitrogen_percent: 1 }
  lot = lots.get(ingredient.lot_id) else return Part { analysis: nothing, kg: 0 }
  Part { analysis: lot.on_hand.analysis, kg: ingredient.kg }
}

spec fn food_mixed(ingredients: [Ingredient], lots: Map<Int, Offer>) -> Int {
  ingredients.sum(each => {
    if lots.get(each.lot_id) is some(lot) and lot.source == :food { each.kg } else { 0 }
  })
}

spec fn is_asked_for(id: Int, food_ids: [Int]) -> Bool { food_ids.size == 0 or food_ids.has(id) }

spec fn waiting_in(id: Int, lot: Offer, food_ids: [Int]) -> Int {
  if lot.source == :food and is_asked_for(id, food_ids) { lot.on_hand.kg } else { 0 }
}

// ## Proposing

fn Choices.outlook(self) -> Outlook {
  other_food = @lots.filter_map((id, lot) => {
    if lot.source != :food or @food_ids.is_empty() or @food_ids.has(id) { none } else { some(lot) }
  })

  Outlook { food: @usual_food, free_space_kg: @free_space_kg, other_food }
}

// Returns none if the mixer found no mix with any of the food.
pub fn Choices.propose(self) -> Proposal? {
  // It's on hand, and has no food that wasn't asked for.
  claim if result is some(proposal) {
    every at, ingredient in proposal.mix.ingredients {
      @lots.get(ingredient.lot_id) is some(lot)
        and ingredient.kg <= lot.on_hand.kg
        and (lot.source != :food or is_asked_for(ingredient.lot_id, @food_ids))
        and every earlier in proposal.mix.ingredients[..at] { earlier.lot_id != ingredient.lot_id }
    }
  }

  // It's in range, and fits in the row.
  claim if result is some(proposal) {
    blend.mix_fits(@ranges, proposal.mix.ingredients.map(each => fetched(each, @lots)))
      and proposal.blend.is_in_range
      and proposal.blend.kg == proposal.mix.ingredients.sum(each => each.kg)
      and proposal.blend.kg <= @max_kg
      and proposal.mix.row_id == @row_id
  }

  // The food that was asked for is either in the mix or left, and some is in the mix.
  spec waiting_kg = @lots.entry_list().sum(lot => waiting_in(lot.key, lot.value, @food_ids))
  claim if result is some(proposal) {
    proposal.food_left_kg + food_mixed(proposal.mix.ingredients, @lots) == waiting_kg
      and 0 <= proposal.food_left_kg < waiting_kg
  }

  usable = @lots.entry_list().filter(lot => {
    lot.value.source != :food or @food_ids.is_empty() or @food_ids.has(lot.key)
  })

  parts = try mixer.propose(usable.map(lot => lot.value), @ranges, @max_kg, @outlook())
  prove every lot in usable { @lots.get(lot.key) == lot.value }
  prove every at, lot in usable {
    every before in 0..at { usable[before].key != lot.key }
  }

  prove every at, lot in usable {
    parts[at].analysis == lot.value.on_hand.analysis and parts[at].kg <= lot.value.on_hand.kg
  }

  prove waiting_kg == usable.sum(lot => waiting_in(lot.key, lot.value, @food_ids))

  var ingredients = List<Ingredient>(), food_left_kg = 0
  for at, lot in usable {
    // Each ingredient is one of the parts so far, and together they make the same mix.
    invariant every each in ingredients {
      any done in 0..at {
        usable[done].key == each.lot_id and parts[done].kg == each.kg
      }
    }

    invariant every later, each in ingredients {
      every earlier in 0..later { ingredients[earlier].lot_id != each.lot_id }
    }

    invariant ingredients.sum(each => each.kg) == parts[..at].sum(part => part.kg)
    invariant blend.same_totals(ingredients.map(each => fetched(each, @lots)), parts[..at])

    // The food so far is mixed or left, and what's mixed includes each of its parts.
    invariant food_left_kg >= 0 and food_mixed(ingredients, @lots) >= 0
    invariant food_left_kg + food_mixed(ingredients, @lots)
      == usable[..at].sum(done => waiting_in(done.key, done.value, @food_ids))
    invariant every done in 0..at {
      usable[done].value.source != :food or parts[done].kg <= food_mixed(ingredients, @lots)
    }

    kg = parts[at].kg
    if kg > 0 { ingredients.push(Ingredient { lot_id: lot.key, kg }) }
    if lot.value.source == :food { food_left_kg += lot.value.on_hand.kg - kg }
  }

  Proposal {
    mix: Mix { row_id: @row_id, ingredients },
    blend: @ranges.summarize(parts),
    food_left_kg,
  }
}
