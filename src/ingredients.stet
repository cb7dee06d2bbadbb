// Brings the rows' ingredients into line with a corrected mix or merge.
import sql { Row }
import server/db { Tx }
import ./access { Worker }
import ./jobs { Job }
import ./journal { Entry, Stamp }
import ./rows { Stored }

// database.stet explains the last three.
data Ingredient is Row {
  id: Int,
  row_id: Int,
  lot_id: Int,
  kg: Int,
  entry_id: Int?,
  first_id: Int?,
  place: Int,
}

data MixEntry is Row { id: Int, row_id: Int, lot_id: Int }

// Returns each ingredient of these rows, with an entry of the mix that it came from. They have to
// be all the rows that any merge has tied together.
fn traced(edit tx: Tx, row_ids: [Int]) -> List<(Ingredient, MixEntry)> {
  held = tx.all<Ingredient>(
    "select * from {access.ingredients()} where row_id = any({row_ids}) order by id"
  )
  entries = tx.all<MixEntry>("""
    select id, row_id, lot_id from {access.journal()}
    where row_id = any({row_ids}) and action = 'mixed' order by id desc
    """)

  // Mixes from one lot take turns, so its ingredients that name no entry are in the same order as
  // its entries that none names.
  named = Set.of(held.filter_map(ingredient => ingredient.entry_id))
  var unnamed = entries.filter(entry => not named.has(entry.id)).group_by(entry => entry.lot_id)
  by_id = Map.of(entries, entry => (entry.id, entry))
  held.map(ingredient => {
    entry = if ingredient.entry_id is some(id) {
      by_id.get(id)
    } else {
      unnamed.get_or_insert(ingredient.lot_id, []).pop()
    }

    (ingredient, entry else panic("each ingredient is in the journal"))
  })
}

// Returns the row that now has what was mixed into each.
fn holders(family: [Stored]) -> Map<Int, Int> {
  merged_into = Map.of_pairs(family.filter_map(row => row.merged_into.map(into => (row.id, into))))
  Map.of(family, row => {
    var holder = row.id
    while merged_into.get(holder) is some(into) { holder = into }
    (row.id, holder)
  })
}

data Stamped is Row { ingredient: Ingredient, correction_id: Int, corrected_at: Moment }

// `entries` now count for the job, and `family` is its row and those tied to it, as they now stand.
pub fn follow(
  edit tx: Tx,
  worker: Worker,
  stamp: Stamp,
  job: Job,
  entries: [Entry],
  family: [Stored],
) {
  if job.first.entry.action is not (:mixed | :merged) { return }
  holder_of = holders(family)
  before = traced(edit tx, holder_of.keys())

  // The mix's lots, each with its place in it and its weight, until an ingredient is found for it.
  var wanted = Map<Int, (Int, Int)>()
  for place, entry in entries {
    if entry.lot_id is some(lot_id) { wanted[lot_id] = (place, entry.weight()) }
  }

  var changed = List<Ingredient>(), first: Ingredient? = none
  for (ingredient, entry) in before {
    row_id = holder_of.get(entry.row_id) else panic("it's one of the family")
    var after = Ingredient { ..ingredient, row_id }
    if job.entries.has(entry.id) {
      (place, kg) = wanted.swap_remove(ingredient.lot_id) else (0, 0)
      first_id = first?.id else ingredient.id
      after = Ingredient { ..after, kg, entry_id: entry.id, first_id, place }
      first = first else after
    }

    if after != ingredient { changed.push(after) }
  }

  ingredients = access.ingredients_to_change(worker)
  tx.execute("delete from {ingredients} where id = any({changed.map(ingredient => ingredient.id)})")
  new_ids = tx.execute_all<Int>(
    "select nextval('ingredient_id_seq') from generate_series(1, {wanted.size})"
  )
  for at, gained in wanted.entry_list() {
    like = first else panic("a mix has had an ingredient")
    (place, kg) = gained.value
    changed.push(Ingredient { ..like, id: new_ids[at], lot_id: gained.key, kg, place })
  }

  _ = tx.insert_all(ingredients, changed.map(ingredient => {
    Stamped { ingredient, correction_id: stamp.id, corrected_at: stamp.at }
  }))
}
