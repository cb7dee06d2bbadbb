// What the tests of mixes and proposals share.
import ./blend { Analysis, Moisture, Part, Ranges, Share }
import ./offers { Offer, Source }
import ./weights { Kg }

// The ranges that a new yard has.
pub const usual = Ranges {
  min_moisture_percent: 50,
  max_moisture_percent: 60,
  min_carbon_ratio: 25,
  max_carbon_ratio: 35,
}

pub fn offer(source: Source, moisture: Moisture, carbon: Share, nitrogen: Share, kg: Kg) -> Offer {
  analysis = Analysis {
    moisture_percent: moisture,
    carbon_percent: carbon,
    nitrogen_percent: nitrogen,
  }

  Offer { source, on_hand: Part { analysis, kg } }
}
