// The account of one lot: a load that came in, or a screen's coarse leftovers, waiting to be mixed.
import json { Json }
import sql { Row }
import ./refusals { Refusal }
import ./weights { Weight }

pub type Stock {
  pub readonly arrived_kg: Weight,
  pub readonly kg: Weight,
  pub readonly mixed_kg: Weight = 0,
  pub readonly rejected_kg: Weight = 0,
}
  claim @arrived_kg == @kg + @mixed_kg + @rejected_kg
  claim every method {
    if fails { self == old self }
  }

pub Stock is Json
pub Stock is Row

pub fn Stock.new(kg: Weight) -> Stock {
  claim result.arrived_kg == kg and result.kg == kg

  Stock { arrived_kg: kg, kg }
}

pub fn Stock.mix(edit self, kg: Weight) {
  claim fails == (kg > old @kg)
  claim if succeeds { @kg == old @kg - kg and @mixed_kg == old @mixed_kg + kg }
  claim @arrived_kg == old @arrived_kg

  if kg > @kg { fail Refusal.not_on_hand }
  @kg -= kg
  @mixed_kg += kg
}

pub fn Stock.reject(edit self, kg: Weight) {
  claim fails == (kg > old @kg)
  claim if succeeds {
    @kg == old @kg - kg and @rejected_kg == old @rejected_kg + kg
  }

  claim @arrived_kg == old @arrived_kg

  if kg > @kg { fail Refusal.not_on_hand }
  @kg -= kg
  @rejected_kg += kg
}
