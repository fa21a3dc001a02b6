// A search of the inspections finds those that cover a day.
part of coverage

proof fn dates_ascend(inspections: [Inspection]) {
  require every i in 1..inspections.size { inspections[i - 1].date < inspections[i].date }
  claim every j in 0..inspections.size {
    every i in 0..j { inspections[i].date < inspections[j].date }
  }

  if inspections.size > 1 { dates_ascend(inspections[..inspections.size - 1]) }
}

// Just the first `count` inspections are on or before the date.
spec fn are_by(date: Date, count: Int, inspections: [Inspection]) -> Bool {
  0 <= count <= inspections.size
    and every at in 0..inspections.size { (inspections[at].date <= date) == (at < count) }
}

proof fn last_one_covers(date: Date, count: Int, records: Records) {
  require are_by(date, count, records.inspections)
  claim terms.inspection_on(records, date) == records.inspections.get(count - 1)
}

proof fn slice_is_covering(from: Date, to: Date, by_start: Int, by_end: Int, records: Records) {
  require from <= to,
    are_by(from, by_start, records.inspections),
    are_by(to, by_end, records.inspections)

  spec first = max(by_start - 1, 0)
  claim by_start <= by_end
  claim terms.are_covering(records.inspections[first..by_end], from, to, records)
  claim if from == to {
    records.inspections[first..by_end].first() == terms.inspection_on(records, from)
  }

  all = records.inspections
  dates_ascend(all)

  prove every at in first..by_end {
    any date: Date {
      from <= date <= to and terms.inspection_on(records, date) == all[at]
    }
  } by {
    if at >= by_start { last_one_covers(all[at].date, at + 1, records) }
  }
}
