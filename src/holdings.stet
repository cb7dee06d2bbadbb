// What's on the site. The capacity and a proposal both start from this, since a proposal can only
// keep the capacity if the two agree on the stock and the free space.
import server/db { Tx }
import ./compost/weights { Kg }
import ./lots { Lot }
import ./rows
import ./yard { Limits }

// The lots are those with something left, oldest first.
pub data Holdings { stock: List<Lot>, free_space_kg: Kg }

pub fn current(edit tx: Tx, limits: Limits) -> Holdings {
  stock = lots.on_hand(edit tx)
  held_kg =
    stock.sum(lot => lot.stock.value.kg) + rows.on_hand(edit tx).sum(stored => stored.row.kg)
  Holdings { stock, free_space_kg: limits.free_space_kg(held_kg) }
}
