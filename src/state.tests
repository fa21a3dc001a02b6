// These tests break each rule in `State.rules` on purpose. The routes never do, so nothing else
// would notice if a rule were weakened or removed.

// Each key's id is the name of its party.
fn sample_state() -> State {
  var state = State {}
  parties: List<(Text, Party)> = [
    ("auditor", :auditor),
    ("brand", :brand),
    ("delta", :factory("delta")),
    ("lotus", :factory("lotus")),
  ]

  for (id, party) in parties {
    state.keys.insert(id, ApiKey { hash: id, label: "a key", party })
  }

  add_report(edit state, 1)
  add_order(edit state, "1")
  state
}

const day = Date { year: 2027, month: 1, day: 4 }

fn add_report(
  edit state: State,
  version: Int,
  shifts: Shifts = [],
  date: Date = day,
  sender: Str = "delta",
) {
  report = Report { shifts, received_at: Moment.epoch(), sent_by: state.sender(sender) }
  state.reports.put(("delta", date, version), Private("delta", report))
}

fn add_order(edit state: State, id: Str) {
  state.orders.put(("delta", id), Private("delta", Order { garment: "Shirt", sewing_minutes: 20 }))
}

fn add_shipment(edit state: State, order: Str, id: Str) {
  batch = Batch { date: day, garments: 1 }
  state.batches.put(("delta", order, "shipments", id), Private("delta", batch))
}

// Returns the users whom the rules let make this edit to the sample.
fn allowed_users(make_edit: fn(edit State)) -> List<Text> {
  allowed_users_on(sample_state(), make_edit)
}

fn allowed_users_on(before: State, make_edit: fn(edit State)) -> List<Text> {
  var after = copy before
  make_edit(edit after)
  users: List<Text> = ["", "admin", "auditor", "brand", "delta", "lotus"]
  users.filter(user => {
    role = if user == "admin" { admin_role } else { 0 }
    var tx = saved_state.fake_tx(user, Moment.epoch(), role: role)
    saved_state.run_rules(before, after, edit tx)
    tx.broken_rule is none
  })
}

test "only an admin issues or revokes a key" {
  key = ApiKey { hash: "new", label: "a key", party: :auditor, issued_by: "admin" }
  expect allowed_users(state => state.keys.insert("new", key)) == ["admin"]
  expect allowed_users(state => state.keys.remove("brand")) == ["admin"]
}

test "a key names the admin who issued it, and is never changed" {
  key = ApiKey { hash: "new", label: "a key", party: :auditor, issued_by: "admin" }
  expect allowed_users(state => state.keys.insert("new", ApiKey { ..key, issued_by: "sam" })) == []
  expect allowed_users(state => state.keys.insert("new", ApiKey { ..key, issued_by: none })) == []
  expect allowed_users(state => state.keys.put("auditor", key)) == []
}

test "only an auditor sets a factory's efficiency" {
  row = Private("delta", Factory { name: "Delta", max_efficiency: 300 })
  expect allowed_users(state => state.factories.put("delta", row)) == ["auditor"]
}

test "only a factory declares its hours" {
  expect allowed_users(state => add_report(edit state, 2)) == ["delta"]
}

test "a report that names any other sender is refused, whoever sends it" {
  for sender in ["", "admin", "auditor", "brand", "lotus"] {
    expect allowed_users(state => add_report(edit state, 2, sender: sender)) == []
  }
}

test "a staffing report is never changed or removed" {
  expect allowed_users(state => add_report(edit state, 1, [Shift { workers: 1, hours: 8 }])) == []
  expect allowed_users(state => state.reports.remove(("delta", day, 1))) == []
}

test "corrections stop once a factory has 50,000 reports" {
  expect allowed_users(state => for n in 2..=50_000 { add_report(edit state, n) }) == ["delta"]
  expect allowed_users(state => for n in 2..=50_001 { add_report(edit state, n) }) == []
}

test "a factory that has spent its quota on corrections can still report the next day" {
  var full = sample_state()
  for n in 2..=50_000 { add_report(edit full, n) }

  next = Date { ..day, day: 5 }
  expect allowed_users_on(full, state => add_report(edit state, 1, date: next)) == ["delta"]
}

// Or a factory could be left with missing evidence that it has no way to supply.
test "no quota keeps a factory from reporting a day for the first time" {
  set_time_limit(2m)
  var full = sample_state()

  // Its reports are on every other day, so there are gaps before, between and after them.
  dates = Date { year: 2000, month: 1, day: 1 }.through(Date { year: 2026, month: 12, day: 31 })
  days_reported = each(1, 4000)
  for n in 0..quota - 1 {
    add_report(edit full, 1 + n / days_reported, date: dates[1 + n % days_reported * 2])
  }

  for n in 1..=quota {
    add_order(edit full, "{n}")
    add_shipment(edit full, "1", "{n}")
  }

  for date in [dates[0], dates[2], dates[dates.size - 1]] {
    expect allowed_users_on(full, state => add_report(edit state, 1, date: date)) == ["delta"]
    add_report(edit full, 1, date: date)

    // The quota still holds for corrections.
    expect allowed_users_on(full, state => add_report(edit state, 2, date: date)) == []
  }
}

test "only the brand records orders, deliveries and shipments" {
  expect allowed_users(state => add_order(edit state, "2")) == ["brand"]
  expect allowed_users(state => add_shipment(edit state, "1", "a")) == ["brand"]
}

test "every delivery and shipment has an order" {
  expect allowed_users(state => add_shipment(edit state, "2", "a")) == []
}

test "a row belongs to the factory that it's under" {
  factory = Private("lotus", Factory { name: "Delta", max_efficiency: 100 })
  sent_by = sample_state().sender("delta")
  report = Private("lotus", Report { shifts: [], received_at: Moment.epoch(), sent_by })
  order = Private("lotus", Order { garment: "Shirt", sewing_minutes: 20 })
  batch = Private("lotus", Batch { date: day, garments: 1 })
  expect allowed_users(state => state.factories.put("delta", factory)) == []
  expect allowed_users(state => state.reports.put(("delta", day, 2), report)) == []
  expect allowed_users(state => state.orders.put(("delta", "2"), order)) == []
  expect allowed_users(state => state.batches.put(("delta", "1", "shipments", "a"), batch)) == []
}

test "a factory has at most 50,000 orders, and as many deliveries and shipments" {
  expect allowed_users(state => for n in 1..=50_001 { add_order(edit state, "{n}") }) == []
  expect allowed_users(state => for n in 1..=50_001 { add_shipment(edit state, "1", "{n}") }) == []
}
