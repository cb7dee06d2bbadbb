// What materials are made of.
import json { Json }
import sql { Row }

pub type Percent = Decimal(2)

// Everything has some dry matter and some nitrogen, so every mix has a carbon ratio.
pub type Moisture = Percent where 0 <= it < 100
pub type Share = Percent where 0 < it <= 100

// Moisture is a share of the whole weight. Carbon and nitrogen are shares of the dry weight.
pub data Analysis { moisture_percent: Moisture, carbon_percent: Share, nitrogen_percent: Share }
pub Analysis is Json
pub Analysis is Row

// Coarse leftovers are what a screen holds back from finished compost. They never come by the gate.
pub type Kind = food | woody | coarse
pub Kind is Json
pub Kind is Row

// Parts of carbon to one of nitrogen.
pub type CarbonRatio = Int where 1 <= it <= 1_000

pub data Ranges {
  min_moisture_percent: Moisture,
  max_moisture_percent: Moisture,
  min_carbon_ratio: CarbonRatio,
  max_carbon_ratio: CarbonRatio,
}
  where min_moisture_percent < max_moisture_percent and min_carbon_ratio < max_carbon_ratio,
    "must have each minimum below its maximum"

pub Ranges is Json
pub Ranges is Row
