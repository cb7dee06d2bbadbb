// What materials are made of.
import json { Json }
import sql { Row }

pub type Percent = Decimal(2)

// Everything has some dry matter and some nitrogen, so every mix has a carbon ratio.
pub type Moisture = Percent where 0 <= it < 100
pub type Share = Percent where 0 < it <= 100

// Moisture is a share of the whole weight. Carbon and nitrogen are shares of the dry weight.
pub data Analysis { moisture_percent: Moisture, carbon_percent: Share, nitrogen_percent: Share }
pub Analysis is Json
pub Analysis is Row

// Coarse leftovers are what a screen holds back from finished compost. They never come by the gate.
pub type Kind = food | woody | coarse
pub Kind is Json
pub Kind is Row
