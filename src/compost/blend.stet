// What materials are made of, and whether a mix of them is within the yard's ranges.
import json { Json }
import sql { Row }
import ./weights { Kg, Weight }

pub type Percent = Decimal(2)

// Everything has some dry matter and some nitrogen, so every mix has a carbon ratio.
pub type Moisture = Percent where 0 <= it < 100
pub type Share = Percent where 0 < it <= 100

// Moisture is a share of the whole weight. Carbon and nitrogen are shares of the dry weight.
pub data Analysis { moisture_percent: Moisture, carbon_percent: Share, nitrogen_percent: Share }
pub Analysis is Json
pub Analysis is Row

// Coarse leftovers are what a screen holds back from finished compost. They never come by the gate.
pub type Kind = food | woody | coarse
pub Kind is Json
pub Kind is Row

// Parts of carbon to one of nitrogen.
pub type CarbonRatio = Int where 1 <= it <= 1_000

pub data Ranges {
  min_moisture_percent: Moisture,
  max_moisture_percent: Moisture,
  min_carbon_ratio: CarbonRatio,
  max_carbon_ratio: CarbonRatio,
}
  where min_moisture_percent < max_moisture_percent and min_carbon_ratio < max_carbon_ratio,
    "must have each minimum below its maximum"

pub Ranges is Json
pub Ranges is Row

pub data Part { analysis: Analysis, kg: Kg }

// ## The rule
// A Percent's units are hundredths of a percent, so the whole is 10,000.

spec fn water_in(a: Analysis) -> Int { a.moisture_percent.units }
spec fn carbon_in(a: Analysis) -> Int { (10_000 - water_in(a)) * a.carbon_percent.units }
spec fn nitrogen_in(a: Analysis) -> Int { (10_000 - water_in(a)) * a.nitrogen_percent.units }

// Says that water / kg and carbon / nitrogen are in their ranges, with nothing rounded.
spec fn totals_fit(ranges: Ranges, kg: Int, water: Int, carbon: Int, nitrogen: Int) -> Bool {
  ranges.min_moisture_percent.units * kg <= water <= ranges.max_moisture_percent.units * kg
    and ranges.min_carbon_ratio * nitrogen <= carbon <= ranges.max_carbon_ratio * nitrogen
}

pub spec fn mix_fits(ranges: Ranges, parts: [Part]) -> Bool {
  totals_fit(
    ranges,
    parts.sum(part => part.kg),
    parts.sum(part => part.kg * water_in(part.analysis)),
    parts.sum(part => part.kg * carbon_in(part.analysis)),
    parts.sum(part => part.kg * nitrogen_in(part.analysis)),
  )
}

// Says that two mixes weigh the same, and have the same water, carbon and nitrogen.
pub spec fn same_totals(a: [Part], b: [Part]) -> Bool {
  a.sum(part => part.kg) == b.sum(part => part.kg)
    and a.sum(part => part.kg * water_in(part.analysis))
      == b.sum(part => part.kg * water_in(part.analysis))
    and a.sum(part => part.kg * carbon_in(part.analysis))
      == b.sum(part => part.kg * carbon_in(part.analysis))
    and a.sum(part => part.kg * nitrogen_in(part.analysis))
      == b.sum(part => part.kg * nitrogen_in(part.analysis))
}

spec fn pair_fits(ranges: Ranges, wet: Analysis, wet_kg: Int, dry: Analysis, dry_kg: Int) -> Bool {
  totals_fit(
    ranges,
    wet_kg + dry_kg,
    wet_kg * water_in(wet) + dry_kg * water_in(dry),
    wet_kg * carbon_in(wet) + dry_kg * carbon_in(dry),
    wet_kg * nitrogen_in(wet) + dry_kg * nitrogen_in(dry),
  )
}

// ## Judging a mix

fn Analysis.water(self) -> Int { @moisture_percent.units }
fn Analysis.carbon(self) -> Int { (10_000 - @water()) * @carbon_percent.units }
fn Analysis.nitrogen(self) -> Int { (10_000 - @water()) * @nitrogen_percent.units }

data Totals { kg: i128, water: i128, carbon: i128, nitrogen: i128 }

fn totals_of(parts: [Part]) -> Totals {
  Totals {
    kg: parts.sum(part => i128(part.kg)),
    water: parts.sum(part => i128(part.kg) * part.analysis.water()),
    carbon: parts.sum(part => i128(part.kg) * part.analysis.carbon()),
    nitrogen: parts.sum(part => i128(part.kg) * part.analysis.nitrogen()),
  }
}

pub fn Ranges.allow(self, parts: [Part]) -> Bool {
  claim result == mix_fits(self, parts)

  Totals { kg, water, carbon, nitrogen } = totals_of(parts)
  kg * @min_moisture_percent.units <= water <= kg * @max_moisture_percent.units
    and nitrogen * @min_carbon_ratio <= carbon <= nitrogen * @max_carbon_ratio
}

pub type Ratio = Decimal(2)

// The figures are rounded for people to read, but `is_in_range` is exact.
pub data Summary { kg: Int, moisture_percent: Percent, carbon_ratio: Ratio, is_in_range: Bool }
pub Summary is Json

fn nearest(amount: i128, per: i128) -> Int { Int((2 * amount + per) / (2 * per)) }

pub fn Ranges.summarize(self, parts: [Part]) -> Summary {
  require parts.any(part => part.kg > 0)
  claim result.kg == parts.sum(part => part.kg) and result.is_in_range == mix_fits(self, parts)

  totals = totals_of(parts)
  Summary {
    kg: Int(totals.kg),
    moisture_percent: Percent.units(nearest(totals.water, totals.kg)),
    carbon_ratio: Ratio.units(nearest(100 * totals.carbon, totals.nitrogen)),
    is_in_range: @allow(parts),
  }
}

// ## What a load needs

// Returns how far a kilogram of the material is inside each of the four limits. A mix is in range
// when, for every limit, its parts' margins add up to zero or more.
pub fn Ranges.margins(self, material: Analysis) -> [Int; 4] {
  [
    material.water() - @min_moisture_percent.units,
    @max_moisture_percent.units - material.water(),
    material.carbon() - @min_carbon_ratio * material.nitrogen(),
    @max_carbon_ratio * material.nitrogen() - material.carbon(),
  ]
}

// Returns the least weight of a dry material that brings a wet load into range, or none if no
// weight of it would.
pub fn Ranges.kg_needed(self, wet: Analysis, wet_kg: Weight, dry: Analysis) -> Int? {
  claim if result is some(kg) { kg >= 0 and pair_fits(self, wet, wet_kg, dry, kg) }
  claim every other: Int {
    if other >= 0 and pair_fits(self, wet, wet_kg, dry, other) {
      result is some(kg) and kg <= other
    }
  }

  (of_wet, of_dry) = (@margins(wet), @margins(dry))
  prove every other: Int {
    pair_fits(self, wet, wet_kg, dry, other) == balances(of_wet, wet_kg, of_dry, other)
  }

  least_to_balance(of_wet, wet_kg, of_dry)
}

spec fn balances(of_wet: [Int; 4], wet_kg: Int, of_dry: [Int; 4], dry_kg: Int) -> Bool {
  every limit in 0..4 { wet_kg * of_wet[limit] + dry_kg * of_dry[limit] >= 0 }
}

fn least_to_balance(of_wet: [Int; 4], wet_kg: Weight, of_dry: [Int; 4]) -> Int? {
  claim if result is some(kg) { kg >= 0 and balances(of_wet, wet_kg, of_dry, kg) }
  claim every other: Int {
    if other >= 0 and balances(of_wet, wet_kg, of_dry, other) { result is some(kg) and kg <= other }
  }

  var kg = 0
  for limit in 0..4 {
    invariant every other: Int {
      if other >= 0 and balances(of_wet, wet_kg, of_dry, other) { kg <= other }
    }

    invariant every done in 0..limit {
      if of_dry[done] > 0 { wet_kg * of_wet[done] + kg * of_dry[done] >= 0 }
    }

    if of_dry[limit] > 0 {
      kg = max(kg, (-wet_kg * of_wet[limit]).ceil_div(of_dry[limit]))
    }
  }

  // Any less would break a limit that the dry material helps with. More can't mend the others.
  for limit in 0..4 {
    if i128(wet_kg) * of_wet[limit] + i128(kg) * of_dry[limit] < 0 { return none }
  }

  kg
}
