// The yard as a whole.
import json { Json }
import sql { Row }
import server/db { Tx }
import server/http { SignedIn }
import server/row
import server/verbs { Verbs }
import ./access

pub fn add_routes(edit router: http.Router<Text>) { router.query("GET /balance", show_balance) }

data Balance is Json, Row {
  received_kg: Int,
  held_kg: Int,
  sold_kg: Int,
  rejected_kg: Int,
  lost_kg: Int,
}

// Each figure is added up by itself, so none is just what's left over from the others. Coarse
// leftovers were received once already.
fn show_balance(_: SignedIn<Text>, edit tx: Tx) -> Balance {
  row.required(tx.one<Balance>("""
    select
      coalesce(stock.received, 0)::bigint as received_kg,
      (coalesce(stock.held, 0) + coalesce(in_rows.held, 0))::bigint as held_kg,
      coalesce(in_rows.sold, 0)::bigint as sold_kg,
      (coalesce(stock.rejected, 0) + coalesce(in_rows.rejected, 0))::bigint as rejected_kg,
      coalesce(in_rows.lost, 0)::bigint as lost_kg
    from
      (select sum(arrived_kg) filter (where from_row_id is null) as received,
          sum(kg) as held, sum(rejected_kg) as rejected
        from {access.lots()}) stock,
      (select sum(kg) as held, sum(sold_kg) as sold, sum(rejected_kg) as rejected,
          sum(lost_kg) as lost
        from {access.rows()}) in_rows
    """))
}
