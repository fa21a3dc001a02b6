// What each of the rules in `State.rules` tests, in the same order.
part of state

// What's in a row, whoever owns it. main.stet lets only the rules call this.
fn contents<T: Copy>(row: Private<T>?) -> T? {
  stored = try row
  stored.read(private_rows.read_as(stored.owner))
}

// Access

fn keys_are_by_admin(before: State, after: State, tx: Tx) -> Bool {
  after.keys.all_changes(before.keys, (_, _, _) => tx.role == admin_role)
}

fn keys_name_issuer(before: State, after: State, tx: Tx) -> Bool {
  after.keys.all_changes(before.keys, (_, was, now) => {
    if now is some(key) { was is none and key.issued_by == tx.user_id } else { true }
  })
}

fn factories_are_by_auditor(before: State, after: State, author: Party?) -> Bool {
  after.factories.all_changes(before.factories, (_, _, _) => author is some(:auditor))
}

fn reports_are_by_factory(before: State, after: State, author: Party?) -> Bool {
  after.reports.all_changes(before.reports, ((factory, _, _), _, _) => {
    author is some(:factory(own)) and own == factory
  })
}

fn orders_are_by_brand(before: State, after: State, author: Party?) -> Bool {
  after.orders.all_changes(before.orders, (_, _, _) => author is some(:brand))
    and after.batches.all_changes(before.batches, (_, _, _) => author is some(:brand))
}

fn inspections_are_by_auditor(before: State, after: State, author: Party?) -> Bool {
  after.inspections.all_changes(before.inspections, (_, _, _) => author is some(:auditor))
}

// Reports and the history

fn reports_name_sender(before: State, after: State, tx: Tx) -> Bool {
  after.reports.all_changes(before.reports, (_, _, row) => {
    if contents(row) is some(report) { report.sent_by == before.sender(tx.user_id) } else { true }
  })
}

fn reports_are_permanent(before: State, after: State) -> Bool {
  after.reports.all_old_rows(before.reports, _ => false)
}

fn history_is_complete(before: State, after: State) -> Bool {
  State { factories, orders, batches, inspections, .. } = after

  factories_recorded = factories.all_changes(before.factories, (factory, _, _) => {
    newly_recorded(before, after, factory) is some(:factory(_))
  })

  orders_recorded = orders.all_changes(before.orders, ((factory, order), _, _) => {
    newly_recorded(before, after, factory) is some(:order(it)) and it.order == order
  })

  batches_recorded = batches.all_changes(before.batches, ((factory, order, kind, id), _, _) => {
    match newly_recorded(before, after, factory) {
      some(:delivery(it)) => kind == "deliveries" and it.order == order and it.id == id
      some(:shipment(it)) => kind == "shipments" and it.order == order and it.id == id
      else => false
    }
  })

  inspections_recorded = inspections.all_changes(before.inspections, ((factory, date), _, _) => {
    newly_recorded(before, after, factory) is some(:inspection(it)) and it.date == date
  })

  factories_recorded and orders_recorded and batches_recorded and inspections_recorded
}

// What a write has added to a factory's history. It may add one entry, and so change one record.
fn newly_recorded(before: State, after: State, factory: Str) -> Change? {
  key = (factory, before.history.count_under(factory) + 1)
  if before.history.has(key) { none } else { contents(after.history.get(key))?.change }
}

fn history_is_true(before: State, after: State, tx: Tx) -> Bool {
  after.history.all_changes(before.history, ((factory, number), _, row) => {
    entry = contents(row) else return true
    number == before.history.count_under(factory) + 1
      and entry.change.took_place(before, after, factory)
      and entry.received_at == tx.now
      and entry.sent_by == before.sender(tx.user_id)
  })
}

// Whether the record that it names went from its `before` to its `after`, and those differ.
fn Change.took_place(self, before: State, after: State, factory: Str) -> Bool {
  match self {
    :factory(it) => it.before != it.after
      and it.before == contents(before.factories.get(factory))
      and it.after == contents(after.factories.get(factory))
    :order(it) => it.before != it.after
      and it.before == contents(before.orders.get((factory, it.order)))
      and it.after == contents(after.orders.get((factory, it.order)))
    :delivery(it) => it.took_place(before, after, factory, :deliveries)
    :shipment(it) => it.took_place(before, after, factory, :shipments)
    :inspection(it) => it.before != it.after
      and it.before == contents(before.inspections.get((factory, it.date)))
      and it.after == contents(after.inspections.get((factory, it.date)))
  }
}

fn BatchChange.took_place(
  self,
  before: State,
  after: State,
  factory: Str,
  kind: BatchKind,
) -> Bool {
  @before != @after
    and @before == contents(before.batches.get((factory, @order, kind.name, @id)))
    and @after == contents(after.batches.get((factory, @order, kind.name, @id)))
}

fn history_is_permanent(before: State, after: State) -> Bool {
  after.history.all_old_rows(before.history, _ => false)
}

// Where rows are stored

// An audit finds batches through their orders, so it would miss an orphan.
fn batches_have_orders(before: State, after: State) -> Bool {
  State { orders, batches, .. } = after
  batches.all_changes(before.batches, (key, _, _) => orders.has((key.0, key.1)))
    and orders.all_changes(
      before.orders,
      (key, _, _) => orders.has(key) or batches.count_under(key) == 0,
    )
}

// Otherwise one factory could read another's row, and the row's own audit would fail.
fn rows_are_rightly_owned(before: State, after: State) -> Bool {
  // A new table won't compile until it's listed here. It needs rules for access and history too.
  State { keys: _, factories, reports, orders, batches, inspections, history } = after
  factories.all_changes(before.factories, (id, _, row) => is_owned_by(row, id))
    and reports.all_changes(before.reports, (key, _, row) => is_owned_by(row, key.0))
    and orders.all_changes(before.orders, (key, _, row) => is_owned_by(row, key.0))
    and batches.all_changes(before.batches, (key, _, row) => is_owned_by(row, key.0))
    and inspections.all_changes(before.inspections, (key, _, row) => is_owned_by(row, key.0))
    and history.all_changes(before.history, (key, _, row) => is_owned_by(row, key.0))
}

// `row` is none if it has been removed.
fn is_owned_by<T>(row: Private<T>?, factory: Str) -> Bool {
  if row is some(stored) { stored.owner == factory } else { true }
}

// Quotas

// Reports can't be removed to make room, so only the calendar limits a day's first version.
fn records_are_within_quota(before: State, after: State) -> Bool {
  State { reports, orders, batches, .. } = after
  reports.all_changes(
    before.reports,
    ((factory, _, version), _, _) => version == 1 or reports.count_under(factory) <= quota,
  )
    and orders.all_changes(before.orders, (key, _, _) => orders.count_under(key.0) <= quota)
    and batches.all_changes(before.batches, (key, _, _) => batches.count_under(key.0) <= quota)
}

fn revisions_are_within_quota(before: State, after: State) -> Bool {
  after.history.all_changes(before.history, ((factory, _), _, row) => {
    contents(row)?.change.is_revision() != true
      or after.history.count_by(it => it.revisions, factory) <= max_revisions
  })
}
