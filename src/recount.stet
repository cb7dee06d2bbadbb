// What a correction does to the lots and the rows. Only those that it can reach are worked out
// again.
//
// A mix's weights don't depend on what its lots held, so a change never passes from a lot to a row.
// It only passes between rows, by a merge.
import error
import format { Flat }
import server/db { Tx }
import ./access
import ./compost/probe { Probe }
import ./compost/replay { Arrival, Refused, Step, Use, Work }
import ./compost/stock { Stock }
import ./compost/windrow { Screening }
import ./jobs { Job, Version }
import ./journal { Counted, Entry }
import ./lots { Lot }
import ./rows { Stored }

pub data Change<T> { before: T, after: T }

// ## Lots

// A lot that never came about has no entry for its arrival.
fn stock_of(counted: [Counted]) -> Stock {
  var arrival = Arrival { entry_id: 0, kg: 0 }, uses = List<Use>()
  for each in counted {
    (entry_id, kg, action) = (each.entry_id, each.entry.weight(), each.entry.action)
    if action is :received | :stocked {
      arrival = Arrival { entry_id, kg }
    } else {
      uses.push(Use { entry_id, kg, is_mixed: action == :mixed })
    }
  }

  replay.lot(arrival, uses)
}

// Returns each lot that the job names or will name, and adds each one's first refusal to the list.
fn lots_after(
  edit tx: Tx,
  job: Job,
  version: Version,
  edit refusals: List<Refused>,
) -> List<Change<Lot>> {
  named = version.entries + job.counted.map(each => each.entry)
  ids = Set.of(named.filter_map(entry => entry.lot_id)).keys()
  if ids.is_empty() { return [] }
  stored = tx.all<Lot>("select * from {access.lots()} where id = any({ids})")
  by_id = Map.of(stored, lot => (lot.id.value, lot))
  histories = job.replace_in(journal.counted(edit tx, "lot_id = any({ids})"), version.entries)
    .group_by(each => each.entry.lot_id)

  var changes = List<Change<Lot>>()
  for id in ids {
    before = error.found(by_id.get(id))
    stock = stock_of(histories.get(id) else []) catch refused {
      // A mix is refused for the first of its lots that's short or unknown.
      if refused.entry_id == job.first.id { fail refused }
      refusals.push(refused)
      continue
    }

    var after = Lot { ..copy before, stock: Flat(stock) }
    if version.load is some((supplier, material)) {
      after.supplier = supplier
      after.material_id = material.id.value
      after.kind = material.kind
      after.analysis = material.analysis
    }

    changes.push(Change { before, after })
  }

  changes
}

// ## Rows

// Returns this row, and every row that it's tied to by merges, whether or not they're void.
fn family_of(edit tx: Tx, row_id: Int) -> List<Stored> {
  tx.all<Stored>("""
    with recursive family (id) as (
      select {row_id}::bigint
      union
      select case when row_id = family.id then from_row_id else row_id end
      from family join {access.journal()} on row_id = family.id or from_row_id = family.id
      where action = 'merged')
    select * from {access.rows()} where id = any(array(select id from family)) order by id
    """)
}

// A screening's trash and leftovers are entries that follow its own, before any other on its row.
fn steps_of(counted: [Counted], take unbuilt: Set<Int>, job_id: Int) -> List<Step> {
  var steps = List<Step>(), screenings = Map<Int, Int>()
  for each in counted {
    Counted { entry_id, day, is_by_hand, has_old_merge_rule, entry, .. } = each
    row_id = entry.row_id else continue
    if entry.action == :stocked or entry.is_discard() {
      edit step = steps[screenings.get(row_id) else panic("its screening came first")]
      if edit step.work is :screen(screening) {
        if entry.action == :stocked {
          screening.coarse_kg = entry.portion()
        } else {
          screening.trash_kg = entry.portion()
        }
      }

      continue
    }

    work: Work = match entry.action {
      :mixed if unbuilt.has(entry_id) => {
        _ = unbuilt.swap_remove(entry_id)
        :build(entry.portion())
      }
      :mixed => :feed(entry.portion())
      :probed => {
        celsius = entry.celsius else panic("a reading has its temperature")
        taken_on = entry.taken_on?.day_number() else day
        :probe(Probe { celsius, taken_on, has_old_merge_rule })
      }
      :turned => :turn

      // Earlier weighings stand, though some may be from before hands were held to the screening.
      :weighed if is_by_hand and entry_id > job_id => :weigh_as_hand(entry.portion())
      :weighed => :weigh_as_manager(entry.portion())
      :rejected => :reject(entry.portion())
      :merged => :merge(entry.from_row_id else panic("a merge names both rows"))
      :screened => {
        screenings[row_id] = steps.size
        :screen(Screening { fine_kg: entry.weight(), coarse_kg: 0 })
      }
      :sold => :sell(entry.portion())
      :received | :stocked | :corrected => panic("that isn't work on a row")
    }

    steps.push(Step { entry_id, day, row_id, work })
  }

  steps
}

// Adds the job's row and its family to the changes.
fn Changes.add_rows(edit self, edit tx: Tx, job: Job) {
  family = family_of(edit tx, job.first.entry.row_id else return)
  ids = family.map(stored => stored.id)
  counted = job.replace_in(journal.counted(edit tx, "row_id = any({ids})"), @entries)
  outcomes = replay.rows(
    Map.of(family, stored => (stored.id, stored.row.progress.started_on)),
    steps_of(counted, journal.first_entries(edit tx, ids), job.first.id),
  )

  for before in family {
    outcome = outcomes.get(before.id) else panic("each row has an outcome")
    after = Stored { id: before.id, row: outcome.row, merged_into: outcome.merged_into }
    @rows.push(Change { before, after })
  }

  for before in counted {
    part_id = before.entry.from_row_id else continue
    part = outcomes.get(part_id) else panic("each row has an outcome")
    entry = Entry { ..before.entry, kg: part.merged_kg }
    if before.entry_id == job.first.id {
      @entries = [entry]
    } else if entry != before.entry {
      @merges.push(Change { before, after: Counted { ..before, entry } })
    }
  }
}

// ## Both

// `entries` are to count for the job. A merge's entry has the weight that its part then had, which
// nobody enters, so `merges` are the later ones for which that changes.
pub data Changes {
  entries: List<Entry>,
  merges: List<Change<Counted>> = [],
  lots: List<Change<Lot>>,
  rows: List<Change<Stored>> = [],
}

// Returns the lots and the rows as they'd be after this version of the job, or fails with the
// earliest job that would have been refused. It saves nothing.
pub fn changes_for(edit tx: Tx, job: Job, version: Version) -> Changes {
  var refusals = List<Refused>()
  var changes = Changes {
    entries: version.entries,
    lots: lots_after(edit tx, job, version, edit refusals),
  }

  changes.add_rows(edit tx, job) catch Refused(refused) { refusals.push(refused) }
  if refusals.min_by(refused => refused.entry_id) is some(earliest) { fail earliest }
  changes
}
