// The yard's own limits, which the manager sets.
import json { Json }
import sql { Row }
import server/db { Tx }
import server/http { SignedIn }
import server/row
import server/verbs { Verbs }
import ./access { Badge, Manager }
import ./compost/blend { Ranges }
import ./compost/weights { Kg, Portion }

pub fn add_routes(edit router: http.Router<Badge>) {
  router.query("GET /yard", show_limits)
  router.change("PATCH /yard", change_limits)
}

pub type SiteKg = Int where 0 <= it <= 1_000_000_000

// The capacity covers everything on the site, whether it's in stock or in a row.
pub data Limits { ranges: Ranges, max_row_kg: Portion, capacity_kg: SiteKg }
pub Limits is Json
pub Limits is Row

// The gate doesn't enforce the capacity, so the yard can be over it.
pub fn Limits.free_space_kg(self, held_kg: Int) -> Kg { max(@capacity_kg - held_kg, 0) }

data Stored is Row { id: Int, limits: Limits }

fn stored(edit tx: Tx) -> Stored {
  row.required(tx.one<Stored>("select * from {access.yard()}"))
}

pub fn limits(edit tx: Tx) -> Limits { stored(edit tx).limits }

fn show_limits(_: SignedIn<Badge>, edit tx: Tx) -> Limits { limits(edit tx) }

fn change_limits(manager: Manager, edit tx: Tx, patch: http.Patch<Limits>) -> Limits {
  before = stored(edit tx)
  after = Stored { ..before, limits: patch.applied_to(before.limits) }
  tx.save(access.yard_to_change(manager), before, after)
  after.limits
}
