// The jobs in the journal, and the entries that one would have made if it had been recorded in
// another way.
import error
import json { Json, RawJson }
import sql { Row }
import time
import server/db { Tx }
import ./access { Authorship }
import ./compost/progress { Day }
import ./compost/proposal { Mix }
import ./compost/windrow { Screening }
import ./finishing { Sale }
import ./journal { Counted, Entry }
import ./lots { NewLoad, Rejection }
import ./materials { Material }
import ./merges { Merge }
import ./mixes
import ./rows { Reading, Turning, Weighing }

pub data Recorded {
  id: Int,
  at: Moment,
  account_id: Int,
  day: Day?,
  has_old_merge_rule: Bool,
  entry: Entry,
}

Recorded is Row

// A job goes by its first entry. `entries` are all that it first made, by their ids, and `counted`
// are those that count for it now.
pub data Job { first: Recorded, entries: Map<Int, Entry>, counted: List<Counted> = [] }

// An older entry has no day, and goes by its time.
pub fn Job.day(self) -> Day { @first.day else time.date(@first.at).day_number() }

// Says whether an entry belongs to the job that began with `first`, just before it.
fn continues(entry: Entry, first: Entry) -> Bool {
  match entry.action {
    :mixed => first.action == :mixed
    :stocked => true
    :rejected => entry.is_discard()
    else => false
  }
}

// Returns the job that made this entry. A job's entries have the time of its transaction, and jobs
// on one lot or row take turns. Their ids needn't be in a run, as other work goes on meanwhile.
pub fn find(edit tx: Tx, entry_id: Int) -> Job {
  named = tx.one<Entry>("select * from {access.journal()} where id = {entry_id}") else {
    correction = tx.one<Int>("select id from {access.corrections()} where id = {entry_id}")
    error.check(correction is none, "A correction can't be corrected. Correct its job again.")
    fail error.not_found()
  }

  var nearby = access.journal().where("row_id = {named.row_id}")
  if named.row_id is none {
    nearby = access.journal().where("lot_id = {named.lot_id} and row_id is null")
  }

  var jobs = List<Job>()
  for recorded in tx.all<Recorded>("""
    select * from {nearby}
    where (at, account_id) = (select at, account_id from {access.journal()} where id = {entry_id})
    order by id
    """) {
    if jobs.last() is not some(job) or not continues(recorded.entry, job.first.entry) {
      jobs.push(Job { first: recorded, entries: Map() })
    }

    jobs[jobs.size - 1].entries[recorded.id] = recorded.entry
  }

  job = jobs.first_where(job => job.entries.has(entry_id)) else panic("the entry was just read")
  Job { ..job, counted: journal.counted(edit tx, "entry_id = any({job.entries.keys()})") }
}

pub fn Job.authorship(self, edit tx: Tx) -> Authorship {
  corrected_by =
    tx.all<Int>("select distinct account_id from {access.corrections()} where job_id = {@first.id}")
  Authorship {
    action: @first.entry.action,
    account_id: @first.account_id,
    day: @day(),
    corrected_by,
  }
}

// Returns `counted` with these entries in place of the job's, whichever of its versions those were.
pub fn Job.replace_in(self, take counted: List<Counted>, entries: [Entry]) -> List<Counted> {
  counted.retain(each => not @entries.has(each.entry_id))
  for entry in entries {
    counted.push(Counted {
      entry_id: @first.id,
      day: @day(),
      is_by_hand: false,
      has_old_merge_rule: @first.has_old_merge_rule,
      entry,
    })
  }

  counted.sort_by(each => each.entry_id)
  counted
}

// This is how the job's own route reads its body. `decode_strict` would also refuse 3.0 for 3.
fn read<T: Json + Owned>(instead: RawJson) -> T {
  json.decode_known<T>(
    instead.text(),
    :known,
    accepts_quoted_numbers: false,
    accepts_null_as_empty: false,
  ) catch stop {
    e = stop.error
    field = if e.path.is_empty() { "instead" } else { "instead.{e.path}" }
    fail error.with_field(error.bad_request(e.reason_as_sentence()), field)
  }
}

fn check_row(sent: Int?, recorded: Int?) {
  if sent != recorded {
    fail error.with_field(error.bad_request("has to be as it was"), "instead.row_id")
  }
}

fn Job.built_its_row(self, edit tx: Tx) -> Bool {
  journal.first_entries(edit tx, [@first.entry.row_id else return false]).has(@first.id)
}

// Returns the lot that a screening has had in any of its versions.
fn Job.leftovers_id(self, edit tx: Tx) -> Int? {
  if @entries.values().first_where(entry => entry.action == :stocked) is some(entry) {
    return entry.lot_id
  }

  tx.one<Int>("""
    select distinct lot_id from {access.amendments()}
    where entry_id = {@first.id} and lot_id is not null
    """)
}

// What a job would have recorded. A void one has no entries, and a screening's first leftovers have
// no lot yet. A load also has its supplier and its material, with the moisture that was measured.
pub data Version { entries: List<Entry> = [], load: (Text, Material)? = none }

// Reads a body for the job's own route, and makes the checks of it that need no lot or row.
pub fn Job.version(self, edit tx: Tx, instead: RawJson) -> Version {
  first = @first.entry
  entry = match first.action {
    :received => {
      load = read<NewLoad>(instead)
      (material, _) = load.check(edit tx)
      return Version { entries: load.entries(first.lot_id), load: (load.supplier, material) }
    }
    :mixed => {
      mix = read<Mix>(instead)
      mixes.check_mix(mix)
      check_row(mix.row_id, if @built_its_row(edit tx) { none } else { first.row_id })
      return Version { entries: mixes.mix_entries(mix, first.row_id) }
    }
    :merged => {
      check_row(read<Merge>(instead).row_id, first.from_row_id)
      first
    }
    :screened => {
      screening = read<Screening>(instead)
      finishing.check_screening(screening)
      lot_id = @leftovers_id(edit tx)
      return Version { entries: finishing.screening_entries(screening, first.row_id, lot_id) }
    }
    :probed => {
      reading = read<Reading>(instead)
      _ = reading.day(@day(), "instead.taken_on")
      reading.entry()
    }
    :turned => {
      _ = read<Turning>(instead)
      first
    }
    :weighed => read<Weighing>(instead).entry()
    :rejected => read<Rejection>(instead).entry()
    :sold => read<Sale>(instead).entry()
    :stocked | :corrected => panic("no job begins with such an entry")
  }

  Version { entries: [Entry { ..entry, lot_id: first.lot_id, row_id: first.row_id }] }
}
