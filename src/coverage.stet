// Finds the inspection that covers a day, and what that makes of the day's report.
part proofs/coverage

import time { Date }
import ./capacity { max_shifts, Floor, Inspection, Minutes, Shift }
import ./records { Records }
import ./terms

// The inspections that cover any day of a period.
pub fn inspections_of(records: Records, from: Date, to: Date) -> [Inspection] {
  proved require from <= to
  claim never panics
  claim terms.are_covering(result, from, to, records)
  claim if from == to { result.first() == terms.inspection_on(records, from) }

  proof dates_ascend(records.inspections)
  by_start = records.inspections.partition_point(it => it.date <= from)
  by_end = records.inspections.partition_point(it => it.date <= to)
  proof slice_is_covering(from, to, by_start, by_end, records)
  records.inspections[max(by_start - 1, 0)..by_end]
}

// The floor of the inspection that covers a day.
pub fn floor_on(records: Records, date: Date) -> Floor? {
  claim never panics
  claim result == terms.floor_on(records, date)

  (try inspections_of(records, date, date).first()).floor.value
}

pub fn is_overstated(records: Records, date: Date) -> Bool {
  claim never panics
  claim result == terms.is_overstated(records, date)

  floor_on(records, date) is some(floor)
    and records.staffing.get(date) is some(report)
    and floor.is_overstated_by(report.shifts)
}

// What a report of these shifts would count for on that day.
pub fn credit_for(records: Records, date: Date, shifts: [Shift]) -> Minutes {
  proved require shifts.size <= max_shifts

  match floor_on(records, date) {
    some(floor) => floor.credit(shifts, records.max_efficiency)
    none => capacity.available_minutes(shifts, records.max_efficiency)
  }
}
