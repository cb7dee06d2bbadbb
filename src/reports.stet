// The yard as a whole.
import error
import json { Json }
import sql { Row }
import time { Date }
import server/db { Tx }
import server/http { SignedIn }
import server/row
import server/verbs { Verbs }
import ./access { Badge }
import ./compost/capacity { room_for }
import ./compost/progress
import ./compost/windrow { Stage }
import ./holdings
import ./materials
import ./rows
import ./yard

pub fn add_routes(edit router: http.Router<Badge>) {
  router.query("GET /balance", show_balance)
  router.read("GET /capacity", show_capacity)
  router.query("GET /forecast", show_forecast)
}

data Balance is Json, Row {
  received_kg: Int,
  held_kg: Int,
  sold_kg: Int,
  rejected_kg: Int,
  lost_kg: Int,
}

// Each figure is added up by itself, so none is just what's left over from the others. Coarse
// leftovers were received once already.
fn show_balance(_: SignedIn<Badge>, edit tx: Tx) -> Balance {
  row.required(tx.one<Balance>("""
    select
      coalesce(stock.received, 0)::bigint as received_kg,
      (coalesce(stock.held, 0) + coalesce(in_rows.held, 0))::bigint as held_kg,
      coalesce(in_rows.sold, 0)::bigint as sold_kg,
      (coalesce(stock.rejected, 0) + coalesce(in_rows.rejected, 0))::bigint as rejected_kg,
      coalesce(in_rows.lost, 0)::bigint as lost_kg
    from
      (select sum(arrived_kg) filter (where from_row_id is null) as received,
          sum(kg) as held, sum(rejected_kg) as rejected
        from {access.lots()}) stock,
      (select sum(kg) as held, sum(sold_kg) as sold, sum(rejected_kg) as rejected,
          sum(lost_kg) as lost
        from {access.rows()}) in_rows
    """))
}

data Incoming is http.Query { material_id: Int = materials.usual_food_id }

type Shortage = space | dry_material

data Capacity is Json {
  material_id: Int,
  can_accept_kg: Int,
  limited_by: Shortage,
  free_space_kg: Int,
  food_waiting_kg: Int,
}

fn show_capacity(_: SignedIn<Badge>, request: http.Request, incoming: Incoming) -> Capacity {
  (material, limits, held) = db.snapshot(tx => {
    material = materials.find(edit tx, incoming.material_id)
    limits = yard.limits(edit tx)
    (material, limits, holdings.current(edit tx, limits))
  })

  error.check(material.kind == :food, "Capacity is for a kind of food waste.")

  (stock, free_space_kg) = (held.stock.map(lot => lot.offer()), held.free_space_kg)
  kg = request.compute(() => room_for(material.analysis, free_space_kg, stock, limits.ranges))
  Capacity {
    material_id: incoming.material_id,
    can_accept_kg: kg,
    limited_by: if kg == free_space_kg { :space } else { :dry_material },
    free_space_kg,
    food_waiting_kg: stock.filter(offer => offer.source == :food).sum(offer => offer.on_hand.kg),
  }
}

// The weight is the row's latest, and it will shrink further.
data Coming { row_id: Int, stage: Stage, ready_on: Date, kg: Int }
data Forecast is Json { for_sale_kg: Int, coming: List<Coming> }

fn show_forecast(_: SignedIn<Badge>, edit tx: Tx) -> Forecast {
  today = progress.today()
  var forecast = Forecast { for_sale_kg: 0, coming: [] }
  for stored in rows.on_hand(edit tx) {
    rows.View { stage, ready_on, kg, .. } = stored.view(today)
    if stage == :for_sale {
      forecast.for_sale_kg += kg
    } else {
      forecast.coming.push(Coming { row_id: stored.id, stage, ready_on, kg })
    }
  }

  forecast.coming.sort_by(row => row.ready_on)
  forecast
}
