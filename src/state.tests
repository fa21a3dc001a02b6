// These tests break each rule in `State.rules` on purpose. The routes never do, so nothing else
// would notice if a rule were weakened or removed.

// Each key's id is the name of its party.
fn sample_state() -> State {
  var state = State {}
  parties: List<(Text, Party)> = [
    ("auditor", :auditor),
    ("brand", :brand),
    ("delta", :factory("delta")),
    ("lotus", :factory("lotus")),
  ]

  for (id, party) in parties {
    state.keys.insert(id, ApiKey { hash: id, label: "a key", party })
  }

  add_report(edit state, 1)
  add_order(edit state, "1")
  record(edit state, "brand", new_order("1"))
  state
}

const day = Date { year: 2027, month: 1, day: 4 }

fn add_report(
  edit state: State,
  version: Int,
  shifts: Shifts = [],
  date: Date = day,
  sender: Str = "delta",
) {
  report = Report { shifts, received_at: Moment.epoch(), sent_by: state.sender(sender) }
  state.reports.put(("delta", date, version), Private("delta", report))
}

const details = Factory { name: "Delta", max_efficiency: 300 }
const shirt = Order { garment: "Shirt", sewing_minutes: 20 }
const one_garment = Batch { date: day, garments: 1 }
const floor = Floor { workstations: 10, brand_workstations: 5, hours: 8 }

fn add_order(edit state: State, id: Str, order: Order = shirt) {
  state.orders.put(("delta", id), Private("delta", order))
}

fn add_shipment(edit state: State, order: Str, id: Str, batch: Batch = one_garment) {
  state.batches.put(("delta", order, "shipments", id), Private("delta", batch))
}

fn new_factory() -> Change { :factory(FactoryChange { before: none, after: details }) }

fn new_order(order: Str) -> Change { :order(OrderChange { order, before: none, after: shirt }) }

fn new_shipment(order: Str, id: Str) -> Change {
  :shipment(BatchChange { order, id, before: none, after: one_garment })
}

fn new_inspection() -> Change {
  :inspection(InspectionChange { date: day, before: none, after: floor })
}

fn entry_by(state: State, user: Str, take change: Change) -> HistoryEntry {
  sent_by = state.sender(user) else Sender { id: user, label: "no key", issued_by: none }
  HistoryEntry { change, received_at: Moment.epoch(), sent_by }
}

// Adds the history's next entry, whether or not it's true.
fn record(edit state: State, user: Str, take change: Change) {
  entry = Private("delta", entry_by(state, user, change))
  state.history.insert(("delta", state.history.count_under("delta") + 1), entry)
}

// These add a record as a route does, along with its entry.
fn send_order(edit state: State, user: Str, id: Str) {
  add_order(edit state, id)
  record(edit state, user, new_order(id))
}

fn send_shipment(edit state: State, user: Str, order: Str, id: Str) {
  add_shipment(edit state, order, id)
  record(edit state, user, new_shipment(order, id))
}

fn send_inspection(edit state: State, user: Str) {
  state.inspections.put(("delta", day), Private("delta", floor))
  record(edit state, user, new_inspection())
}

fn withdraw_inspection(edit state: State, user: Str) {
  state.inspections.remove(("delta", day))
  record(edit state, user, :inspection(InspectionChange { date: day, before: floor, after: none }))
}

// Returns the users whom the rules let make this edit to the sample.
fn allowed_users(make_edit: fn(edit State, Str)) -> List<Text> {
  allowed_users_on(sample_state(), make_edit)
}

fn allowed_users_on(before: State, make_edit: fn(edit State, Str)) -> List<Text> {
  users: List<Text> = ["", "admin", "auditor", "brand", "delta", "lotus"]
  users.filter(user => {
    var after = copy before
    make_edit(edit after, user)
    role = if user == "admin" { admin_role } else { 0 }
    var tx = saved_state.fake_tx(user, Moment.epoch(), role: role)
    saved_state.run_rules(before, after, edit tx)
    tx.broken_rule is none
  })
}

test "only an admin issues or revokes a key" {
  key = ApiKey { hash: "new", label: "a key", party: :auditor, issued_by: "admin" }
  expect allowed_users((state, _) => state.keys.insert("new", key)) == ["admin"]
  expect allowed_users((state, _) => state.keys.remove("brand")) == ["admin"]
}

test "a key names the admin who issued it, and is never changed" {
  key = ApiKey { hash: "new", label: "a key", party: :auditor, issued_by: "admin" }
  expect allowed_users((state, _) => state.keys.insert("new", ApiKey { ..key, issued_by: "sam" }))
    == []
  expect allowed_users((state, _) => state.keys.insert("new", ApiKey { ..key, issued_by: none }))
    == []
  expect allowed_users((state, _) => state.keys.put("auditor", key)) == []
}

test "only an auditor sets a factory's efficiency" {
  expect allowed_users((state, user) => {
    state.factories.put("delta", Private("delta", details))
    record(edit state, user, new_factory())
  }) == ["auditor"]
}

test "only an auditor records an inspection" {
  expect allowed_users(send_inspection) == ["auditor"]
  var inspected = sample_state()
  send_inspection(edit inspected, "auditor")
  expect allowed_users_on(inspected, withdraw_inspection) == ["auditor"]
}

test "only a factory declares its hours" {
  expect allowed_users((state, user) => add_report(edit state, 2, sender: user)) == ["delta"]
}

test "a report that names any other sender is refused, whoever sends it" {
  for sender in ["", "admin", "auditor", "brand", "lotus"] {
    expect allowed_users((state, _) => add_report(edit state, 2, sender: sender)) == []
  }
}

test "a staffing report is never changed or removed" {
  expect allowed_users((state, _) => add_report(edit state, 1, [Shift { workers: 1, hours: 8 }]))
    == []
  expect allowed_users((state, _) => state.reports.remove(("delta", day, 1))) == []
}

test "corrections stop once a factory has 50,000 reports" {
  var full = sample_state()
  for n in 2..50_000 { add_report(edit full, n) }

  expect allowed_users_on(full, (state, _) => add_report(edit state, 50_000)) == ["delta"]
  add_report(edit full, 50_000)
  expect allowed_users_on(full, (state, _) => add_report(edit state, 50_001)) == []
}

test "a factory that has spent its quota on corrections can still report the next day" {
  var full = sample_state()
  for n in 2..=50_000 { add_report(edit full, n) }

  next = Date { ..day, day: 5 }
  expect allowed_users_on(full, (state, _) => add_report(edit state, 1, date: next)) == ["delta"]
}

// Or a factory could be left with missing evidence that it has no way to supply.
test "no quota keeps a factory from reporting a day for the first time" {
  set_time_limit(2m)
  var full = sample_state()

  // Its reports are on every other day, so there are gaps before, between and after them.
  dates = Date { year: 2000, month: 1, day: 1 }.through(Date { year: 2026, month: 12, day: 31 })
  days_reported = each(1, 4000)
  for n in 0..quota - 1 {
    add_report(edit full, 1 + n / days_reported, date: dates[1 + n % days_reported * 2])
  }

  for n in 1..=quota {
    add_order(edit full, "{n}")
    add_shipment(edit full, "1", "{n}")
  }

  for date in [dates[0], dates[2], dates[dates.size - 1]] {
    expect allowed_users_on(full, (state, _) => add_report(edit state, 1, date: date)) == ["delta"]
    add_report(edit full, 1, date: date)

    // The quota still holds for corrections.
    expect allowed_users_on(full, (state, _) => add_report(edit state, 2, date: date)) == []
  }
}

test "only the brand records orders, deliveries and shipments" {
  expect allowed_users((state, user) => send_order(edit state, user, "2")) == ["brand"]
  expect allowed_users((state, user) => send_shipment(edit state, user, "1", "a")) == ["brand"]
}

test "every delivery and shipment has an order" {
  expect allowed_users((state, user) => send_shipment(edit state, user, "2", "a")) == []
}

test "a row belongs to the factory that it's under" {
  report = Report {
    shifts: [],
    received_at: Moment.epoch(),
    sent_by: sample_state().sender("delta"),
  }

  (owner, part) = (each("delta", "lotus"), each(0..6))
  allowed = allowed_users((state, user) => match part {
    0 => state.reports.put(("delta", day, 2), Private(owner, report))
    1 => {
      state.factories.put("delta", Private(owner, details))
      record(edit state, user, new_factory())
    }
    2 => {
      state.orders.put(("delta", "2"), Private(owner, shirt))
      record(edit state, user, new_order("2"))
    }
    3 => {
      state.batches.put(("delta", "1", "shipments", "a"), Private(owner, one_garment))
      record(edit state, user, new_shipment("1", "a"))
    }
    4 => {
      state.inspections.put(("delta", day), Private(owner, floor))
      record(edit state, user, new_inspection())
    }
    else => {
      add_order(edit state, "2")
      state.history.put(("delta", 2), Private(owner, entry_by(state, user, new_order("2"))))
    }
  })

  expect allowed.is_empty() == (owner == "lotus")
}

test "a factory has at most 50,000 orders, and as many deliveries and shipments" {
  var full = sample_state()
  for n in 1..50_000 {
    add_order(edit full, "{n}")
    add_shipment(edit full, "1", "{n}")
  }

  for (id, allowed) in [("last", 1), ("extra", 0)] {
    expect allowed_users_on(full, (state, user) => send_order(edit state, user, id)).size == allowed
    expect allowed_users_on(full, (state, user) => send_shipment(edit state, user, "1", id)).size
      == allowed
    add_order(edit full, id)
    add_shipment(edit full, "1", id)
  }
}

test "the brand may change or remove records 50,000 times, and that limit refuses nothing else" {
  set_time_limit(2m)
  var state = sample_state()
  add_shipment(edit state, "1", "a")
  blouse = Order { ..shirt, garment: "Blouse" }
  renaming = Change.order(OrderChange { order: "1", before: shirt, after: blouse })
  removal = Change.shipment(BatchChange { order: "1", id: "a", before: one_garment, after: none })
  easing = FactoryChange { before: details, after: Factory { ..details, max_efficiency: 1 } }
  state.factories.put("delta", Private("delta", details))

  // An auditor's changes, new records and another factory's changes don't count.
  record(edit state, "auditor", :factory(easing))
  send_inspection(edit state, "auditor")
  withdraw_inspection(edit state, "auditor")
  send_inspection(edit state, "auditor")
  record(edit state, "brand", new_shipment("1", "a"))
  state.history.insert(("lotus", 1), Private("lotus", entry_by(state, "brand", renaming)))
  for n in 1..50_000 {
    record(edit state, "brand", if n % 2 == 0 { renaming } else { removal })
  }

  for is_spent in [false, true] {
    expected: List<Text> = if is_spent { [] } else { ["brand"] }
    expect allowed_users_on(state, (after, user) => {
      add_order(edit after, "1", blouse)
      record(edit after, user, renaming)
    }) == expected

    expect allowed_users_on(state, (after, user) => {
      after.batches.remove(("delta", "1", "shipments", "a"))
      record(edit after, user, removal)
    }) == expected

    if not is_spent { record(edit state, "brand", removal) }
  }

  expect allowed_users_on(state, (after, user) => send_order(edit after, user, "2")) == ["brand"]
  expect allowed_users_on(state, (after, user) => send_shipment(edit after, user, "1", "b"))
    == ["brand"]
  expect allowed_users_on(state, (after, _) => add_report(edit after, 2)) == ["delta"]
  expect allowed_users_on(state, withdraw_inspection) == ["auditor"]
  expect allowed_users_on(state, (after, user) => {
    after.factories.put("delta", Private("delta", Factory { ..details, max_efficiency: 1 }))
    record(edit after, user, :factory(easing))
  }) == ["auditor"]
}

test "no record is added, changed or removed without an entry" {
  var before = sample_state()
  add_shipment(edit before, "1", "a")
  send_inspection(edit before, "auditor")
  part = each(0..7)
  expect allowed_users_on(before, (state, _) => match part {
    0 => state.factories.put("delta", Private("delta", details))
    1 => add_order(edit state, "2")
    2 => add_order(edit state, "1", Order { ..shirt, sewing_minutes: 17 })
    3 => add_shipment(edit state, "1", "a", Batch { date: day, garments: 2 })
    4 => state.inspections.put(("delta", day), Private("delta", Floor { ..floor, hours: 9 }))
    5 => state.inspections.remove(("delta", day))
    else => state.batches.remove(("delta", "1", "shipments", "a"))
  }) == []
}

test "one record's entry doesn't cover another" {
  var before = sample_state()
  add_order(edit before, "2")
  key = each(("1", "shipments", "b"), ("2", "shipments", "a"), ("1", "deliveries", "a"))
  expect allowed_users_on(before, (state, user) => {
    send_shipment(edit state, user, "1", "a")
    state.batches.put(("delta", key.0, key.1, key.2), Private("delta", one_garment))
  }) == []

  expect allowed_users((state, user) => {
    send_order(edit state, user, "2")
    add_order(edit state, "3")
  }) == []

  expect allowed_users((state, user) => {
    send_inspection(edit state, user)
    state.inspections.put(("delta", Date { ..day, day: 5 }), Private("delta", floor))
  }) == []
}

// Who may lower the sample's order to 17 minutes, with this entry.
fn allowed_with(entry: HistoryEntry, number: Int = 2) -> List<Text> {
  allowed_users((state, _) => {
    add_order(edit state, "1", Order { ..shirt, sewing_minutes: 17 })
    state.history.put(("delta", number), Private("delta", entry))
  })
}

test "an entry says just what was done, when and by whom" {
  change = OrderChange { order: "1", before: shirt, after: Order { ..shirt, sewing_minutes: 17 } }
  entry = entry_by(sample_state(), "brand", :order(change))
  expect allowed_with(entry) == ["brand"]
  expect allowed_with(entry, number: each(0, 1, 3)) == []

  other = Order { ..shirt, sewing_minutes: 18 }
  for false_entry in [
    HistoryEntry { ..entry, change: :order(OrderChange { ..change, before: none }) },
    HistoryEntry { ..entry, change: :order(OrderChange { ..change, before: other }) },
    HistoryEntry { ..entry, change: :order(OrderChange { ..change, after: other }) },
    HistoryEntry { ..entry, received_at: Moment.epoch() + 1s },
    HistoryEntry { ..entry, sent_by: Sender { ..entry.sent_by, id: "auditor" } },
    HistoryEntry { ..entry, sent_by: Sender { ..entry.sent_by, issued_by: "sam" } },
  ] {
    expect allowed_with(false_entry) == []
  }
}

test "nobody adds an entry for a change that wasn't made" {
  repeat = Change.order(OrderChange { order: "1", before: shirt, after: shirt })
  change = each(repeat, new_factory(), new_order("2"), new_shipment("1", "a"), new_inspection())
  expect allowed_users((state, user) => record(edit state, user, change)) == []
}

test "an entry is never changed or removed" {
  expect allowed_users((state, _) => state.history.remove(("delta", 1))) == []
  expect allowed_users((state, user) => {
    state.history.put(("delta", 1), Private("delta", entry_by(state, user, new_order("2"))))
  }) == []
}
