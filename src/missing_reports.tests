import random
import ./model
import ./samples { january, order, records }

const all_days = Span { from: january(1), to: january(model.last_day) }

fn urgent_days(factory: Records) -> List<Date> {
  find(factory, all_days).days.filter(day => day.urgent).map(day => day.date)
}

test "a day is urgent only if the reported days leave shipped work waiting on it" {
  orders = [order("A", 60, [(2, 2)], [(5, 2)])]
  expect urgent_days(records([(3, 1), (4, 0)], orders)) == [january(2), january(5)]
  expect urgent_days(records([(3, 1), (4, 1)], orders)) == []
}

test "the list matches the plain model's, and its dates never change what's urgent" (seed: u64) {
  var rng = random.new(seed)
  for _ in 0..5 {
    factory = model.any_factory(edit rng)
    for span in [all_days, model.any_span(edit rng)] {
      expect find(factory, span) == model.expected_missing_reports(factory, span)
    }
  }
}

test "leaving out the inspections lists the same days, and makes none urgent that wasn't" (
  seed: u64,
) {
  var rng = random.new(seed)
  for _ in 0..5 {
    factory = model.any_factory(edit rng)
    uninspected = Records { ..factory, inspections: [] }
    expect find(uninspected, all_days).days.map(day => day.date)
      == find(factory, all_days).days.map(day => day.date)
    expect urgent_days(uninspected).all(date => urgent_days(factory).has(date))
  }
}
