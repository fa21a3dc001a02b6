import random
import ./model { Garment }
import ./samples { january, order, records_with }

test "orders share a day's minutes, and the rest falls on an unreported day" {
  orders = [order("A", 10, [(1, 20)], [(3, 20)]), order("B", 10, [(2, 4)], [(2, 4)])]
  timetable =
    draw_up(records_with([(1, 1), (2, 1)], orders), Span { from: january(2), to: january(3) })
  expect timetable.days == [
    Day {
      date: january(2),
      available_minutes: 60,
      limit_minutes: none,
      work: [
        Sewing { order: "B", shipment: "S1", minutes: 40 },
        Sewing { order: "A", shipment: "S1", minutes: 20 },
      ],
    },
    Day {
      date: january(3),
      available_minutes: none,
      limit_minutes: none,
      work: [Sewing { order: "A", shipment: "S1", minutes: 120 }],
    },
  ]
}

fn whole_span() -> Span { Span { from: january(1), to: january(model.last_day) } }

// The minutes that these days spend on one shipment.
fn spent_on(garment: Garment, days: [Day]) -> Minutes {
  work = days.flat_map(day => day.work)
  work
    .filter(it => it.order == garment.order and it.shipment == garment.shipment)
    .sum(it => it.minutes)
}

test "a timetable could have been worked, and leaves out just the audit's shortfall" (seed: u64) {
  var rng = random.new(seed)
  factory = model.any_factory(edit rng)
  days = draw_up(factory, whole_span()).days
  for day in days {
    expect day.available_minutes == model.minutes_on(day.date, factory)
    expect day.limit_minutes == model.limit_on(day.date, factory)
    expect day.work.all(it => it.minutes > 0)
    if day.available_minutes is some(limit) { expect day.work.sum(it => it.minutes) <= limit }
    if day.limit_minutes is some(limit) { expect day.work.sum(it => it.minutes) <= limit }
  }

  // In any period, a shipment gets no more work than its garments that were in the factory then.
  traced = factory.orders.flat_map(it => model.garments_of(it)).filter(it => it.arrived is not none)
  for _, garments in traced.group_by(it => (it.order, it.shipment)) {
    for end in 1..=days.size {
      for start in 0..end {
        present = garments.filter(it => {
          it.arrived is some(date)
            and date <= days[end - 1].date
            and days[start].date <= it.departed
        })

        expect spent_on(garments[0], days[start..end]) <= present.sum(it => it.minutes)
      }
    }
  }

  work = days.flat_map(day => day.work)
  expect work.all(it => traced.any(one => one.order == it.order and one.shipment == it.shipment))
  shortfall = model.expected_audit(factory, whole_span()).shortfall_minutes
  expect work.sum(it => it.minutes) + shortfall == traced.sum(it => it.minutes)
}

test "a timetable runs from the first record through the last, and a span only hides days" (
  seed: u64,
) {
  var rng = random.new(seed)
  (factory, span) = (model.any_factory(edit rng), model.any_span(edit rng))
  var recorded = factory.staffing.keys()
  for its in factory.orders {
    for entry in its.deliveries + its.shipments { recorded.push(entry.batch.date) }
  }

  days = draw_up(factory, whole_span()).days
  expect days.map(day => day.date) == january(1).through(january(model.last_day)).filter(date => {
    recorded.any(first => first <= date) and recorded.any(last => date <= last)
  })

  expect draw_up(factory, span).days == days.filter(day => span.from <= day.date <= span.to)
}

test "no work waits past an unreported day, unless that has reached its limit" (seed: u64) {
  var rng = random.new(seed)
  factory = model.any_factory(edit rng)
  days = draw_up(factory, whole_span()).days
  garments = factory.orders.flat_map(it => model.garments_of(it))
  for at, day in days {
    if day.available_minutes is not none { continue }
    if day.work.sum(it => it.minutes) == day.limit_minutes { continue }
    for _, its in garments.group_by(it => (it.order, it.shipment)) {
      still_to_come = its.filter(it => it.arrived is some(date) and date > day.date)
      expect spent_on(its[0], days[at + 1..]) <= still_to_come.sum(it => it.minutes)
    }
  }
}
