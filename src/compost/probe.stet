// A reading of a row's temperature, and which merges can hold it back. A reading says nothing of a
// part that came into the row after it was taken, so it can't take the row past that part.
import sql { Row }
import ./progress { Celsius, Day }

// A reading keeps the rule for merges that it was first recorded under.
pub data Probe { celsius: Celsius, taken_on: Day, has_old_merge_rule: Bool = false }

// A row that went into another, and the hot days that it had by then.
pub data AbsorbedRow { merged_on: Day, hot_days: Int }
pub AbsorbedRow is Row

// Says that a merge, which was recorded before the reading, counts as coming after it.
pub spec fn came_after(merged_on: Day, probe: Probe, entered_on: Day) -> Bool {
  probe.taken_on < entered_on
    and (merged_on > probe.taken_on or merged_on == probe.taken_on and not probe.has_old_merge_rule)
}

// Returns the first day whose merges can hold the reading back, or none if no merge can.
pub fn Probe.later_merges_from(self, entered_on: Day) -> Day? {
  claim every merged_on: Day {
    came_after(merged_on, self, entered_on) == (result is some(day) and merged_on >= day)
  }

  // A reading that's entered on its own day is of the whole row.
  if @taken_on >= entered_on { return none }

  // Under the old rule, so was any reading for the day of a merge.
  if @has_old_merge_rule { return @taken_on + 1 }

  // A late reading has no time of day, so a merge on the same day may have come after it.
  @taken_on
}

// Says whether a row with this many hot days has caught up with a part that came in later.
pub fn Probe.is_held_back(self, entered_on: Day, hot_days: Int, absorbed: [AbsorbedRow]) -> Bool {
  first_day = @later_merges_from(entered_on) else return false
  absorbed.any(part => part.merged_on >= first_day and part.hot_days <= hot_days)
}
