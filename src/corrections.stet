// Correcting or voiding a job that was recorded wrongly. Nothing is saved, and no id is drawn,
// until the job and all later work have been through the rules again.
import error
import json { Json, RawJson }
import sql { Row }
import server/db { Tx }
import server/http { Created }
import server/row
import server/verbs { Verbs }
import ./access { Badge, Corrector, Worker }
import ./compost/progress { Day }
import ./compost/replay { Refused }
import ./ingredients
import ./jobs { Job, Version }
import ./journal { Entry, LoadDetails, Reason, Stamp }
import ./lots { Lot }
import ./mixes
import ./recount { Change, Changes }
import ./rows

pub fn add_routes(edit router: http.Router<Badge>) {
  // There's room for the largest mix and a reason, and time for a row that has years of work.
  router.with(http.Options { max_body: mixes.max_body + 10_000, cpu: 2s }, group => {
    group.with_errors(
      name_later_work,
      named => named.change("POST /journal/:id/corrections", record_correction),
    )
  })
}

// ## Refusals

// The job's own refusal is the one that its route gives.
fn error_for(edit tx: Tx, job: Job, refused: Refused) -> error.Error {
  if refused.entry_id == job.first.id { return refused.refusal.error() }
  entry_id = jobs.find(edit tx, refused.entry_id).first.id
  conflict = error.conflict(
    "The job at entry {entry_id} would have been refused. {refused.refusal.message}",
    code: "later_work",
  )
  error.with_attachment(conflict, "entry_id", copy "{entry_id}".bytes)
}

data LaterWork is Json { error: Text, code: Literal, entry_id: Int }

// Adds the entry's id to the usual reply.
fn name_later_work(_: http.Request, e: error.Error) -> http.Response {
  [(_, id)] = e.attachments() else fail e
  entry_id = id.to_int() else panic("error_for attaches a number")
  http.json(409, json.encode(LaterWork { error: e.public_message(), code: "later_work", entry_id }))
}

// ## Saving

data Amendment is Row {
  correction_id: Int,
  job_id: Int,
  entry_id: Int,
  sign: Int,
  day: Day,
  entry: Entry,
}

fn add(edit tx: Tx, worker: Worker, job: Job, wanted: Wanted, was: LoadDetails?) -> Stamp {
  row.required(tx.execute_one<Stamp>("""
    insert into {access.corrections_to_change(worker)} (account_id, job_id, reason, instead, was)
    values (
      {worker.id}, {job.first.id}, {wanted.reason}, {wanted.body()?.text()},
      {was.map(details => json.AsText(details))})
    returning id, at
    """))
}

// Reverses the entries that counted for the job and for the merges that it changes, and adds the
// new ones.
fn amend(edit tx: Tx, worker: Worker, correction_id: Int, job: Job, changes: Changes) {
  var lines = job.counted.map(reversed => (job.first.id, -1, reversed))
  lines.extend(job.replace_in([], changes.entries).map(added => (job.first.id, 1, added)))
  for merge in changes.merges {
    merge_id = merge.before.entry_id
    lines.extend([(merge_id, -1, merge.before), (merge_id, 1, merge.after)])
  }

  _ = tx.insert_all(
    access.amendments_to_change(worker),
    lines.map(((job_id, sign, line)) => {
      Amendment {
        correction_id,
        job_id,
        entry_id: line.entry_id,
        sign,
        day: line.day,
        entry: line.entry,
      }
    }),
  )
}

// Returns the lots that changed.
fn save_lots(edit tx: Tx, worker: Worker, changes: [Change<Lot>]) -> List<Lot> {
  changed = changes
    .filter(change => change.after != change.before)
    .sorted_by(change => change.after.id.value)
  for change in changed {
    tx.save(access.lots_to_change(worker), change.before, change.after)
  }

  changed.map(change => change.after)
}

// Gives a screening's leftovers a lot, if it has never had any.
fn add_first_leftovers(edit tx: Tx, worker: Worker, job: Job, edit entries: List<Entry>) -> Lot? {
  edit entry = try entries.first_where(entry => entry.action == :stocked and entry.lot_id is none)
  row_id = entry.row_id else panic("a screening has its row")
  lot = lots.add_leftovers(edit tx, worker, row_id, entry.weight(), job.first.at)
  entry.lot_id = lot.id.value
  lot
}

// Returns the rows that now look different.
fn save_rows(
  edit tx: Tx,
  worker: Worker,
  stamp: Stamp,
  changes: [Change<rows.Stored>],
) -> List<rows.View> {
  today = progress.today()
  var views = List<rows.View>()
  for change in changes {
    Change { before, after } = change
    if after == before { continue }
    tx.execute("""
      update {access.rows_to_change(worker)} set correction_id = {stamp.id}, corrected_at = {stamp.at}
      where id = {after.id}
      """)
    tx.save(access.rows_to_change(worker), before, after)
    if after.view(today) != before.view(today) { views.push(after.view(today)) }
  }

  views
}

// ## The route

data Wanted is Json { reason: Reason, void: Bool? = none, instead: RawJson? = none }

// A null is as good as leaving it out, as it is for any other field.
fn Wanted.body(self) -> RawJson? {
  if @instead is some(body) and body.text() != "null" { body } else { none }
}

data Corrected is Json { id: Int, lots: List<Lot>, rows: List<rows.View> }

fn record_correction(
  corrector: Corrector,
  edit tx: Tx,
  id: Int,
  wanted: Wanted,
) -> Created<Corrected> {
  error.check((wanted.void == true) == (wanted.body() is none), "Send either void or instead.")
  job = jobs.find(edit tx, id)
  worker = corrector.admit_to(job.authorship(edit tx), progress.today())
  version = if wanted.body() is some(body) { job.version(edit tx, body) } else { Version {} }
  var changes = recount.changes_for(edit tx, job, version) catch Refused(refused) {
    fail error_for(edit tx, job, refused)
  }

  was = if version.load is none { none } else { some(changes.lots[0].before.details()) }
  stamp = add(edit tx, worker, job, wanted, was)

  // Mixes and merges also go from lots to rows to ingredients, so another order could deadlock.
  var changed_lots = save_lots(edit tx, worker, changes.lots)
  changed_rows = save_rows(edit tx, worker, stamp, changes.rows)
  family = changes.rows.map(change => change.after)
  ingredients.follow(edit tx, worker, stamp, job, changes.entries, family)
  if add_first_leftovers(edit tx, worker, job, edit changes.entries) is some(lot) {
    changed_lots.push(lot)
  }

  amend(edit tx, worker, stamp.id, job, changes)
  Created(Corrected { id: stamp.id, lots: changed_lots, rows: changed_rows })
}
