// The stored data, and the rules that every change to it has to pass.
part state/changes

import error
import json { Json }
import time { Date }
import server/private_rows { Private }
import server/saved_state { Tx }
import server/store
import ./capacity { max_shifts, Efficiency, Floor, Shift }
import ./fabric { Batch }
import ./quotas { max_revisions, quota }
import ./records { GarmentMinutes }

const id_characters = ascii_set("ABCDEFGHIJKLMNOPQRSTUVWXYZabcdefghijklmnopqrstuvwxyz0123456789-_")

// An id that the client chooses, such as a supplier code or an order number.
pub type Id = Text
  where 1 <= it.size <= 64 and it.bytes.all(byte => id_characters.has(byte)),
    "must be 1 to 64 letters, digits, hyphens or underscores"

pub type Name = Text
  where not it.is_blank() and it.char_count() <= 200, "must be 1 to 200 characters, and not blank"

// Who a key speaks for.
pub type Party = auditor | brand | factory(Id)

// An API key. Only its hash is kept. `issued_by` is an admin's name, which older keys don't have.
pub data ApiKey { hash: Text, label: Name, party: Party, issued_by: Text? = none }

pub data KeyIndexes { hash: store.Index<Text> }

pub KeyIndexes is store.Indexes<Text, ApiKey> {
  fn add_keys(edit self, _id: Text, key: ApiKey) { @hash.add_unique(key.hash) }
}

// The key that sent a record. It's a copy, so that it outlasts the key.
pub data Sender { id: Text, label: Name, issued_by: Text? }
pub Sender is Json { writes_null = true }

// The role of those in ADMIN_TOKENS. Everyone else signs in with a key, as that key's id.
pub const admin_role = 1

pub data Factory { name: Name, max_efficiency: Efficiency }
pub Factory is Json { max_efficiency as "max_efficiency_percent" }

// A `where`'s message can't name a constant, so staffing.tests checks that the two agree.
pub type Shifts = List<Shift> where it.size <= max_shifts, "can't have more than 50 shifts"

// Any report that can be saved can be audited.
claim every shifts: Shifts { shifts.size <= max_shifts }

pub data Report {
  shifts: Shifts,
  received_at: Moment,
  sent_by: Sender? = none,  // Older reports don't have it.

  // The hash of its `idempotency-key` header, so that a long one takes no more room.
  retry_key: Text? = none,
}

pub data ReportIndexes { retry_key: store.Index<(Text, Date, Text)> }

pub ReportIndexes is store.Indexes<(Text, Date, Int), Private<Report>> {
  fn add_keys(edit self, key: (Text, Date, Int), stored: Private<Report>) {
    retry_key = stored.read_for_index(@retry_key).retry_key else return
    @retry_key.add_unique((key.0, key.1, retry_key))
  }
}

pub data Order is Json { garment: Name, sewing_minutes: GarmentMinutes }

// These names appear in paths and in stored keys.
pub type BatchKind = deliveries | shipments
pub BatchKind is Json

// A Private row's owner is the factory that it's about, whose id begins the row's key.
pub type State {
  pub keys: store.Table<Text, ApiKey, store.InMemory, KeyIndexes> = store.Table(),
  pub factories: store.Table<Text, Private<Factory>> = store.Table(),

  // By factory, date and version. A day's versions count up from 1.
  pub reports: store.Table<(Text, Date, Int), Private<Report>, store.InMemory, ReportIndexes> =
    store.Table(),

  // By factory and id.
  pub orders: store.Table<(Text, Text), Private<Order>> = store.Table(),

  // By factory, order, kind and id.
  pub batches: store.Table<(Text, Text, Text, Text), Private<Batch>> = store.Table(),

  // By factory and date.
  pub inspections: store.Table<(Text, Date), Private<Floor>> = store.Table(),

  // By factory and number. A factory's entries count up from 1.
  pub history: store.Table<(Text, Int), Private<HistoryEntry>, store.InMemory, HistoryIndexes> =
    store.Table(),
}

pub State is store.Tables

pub const database = saved_state.Database<State>.new()

pub fn State.party_of(self, key_id: Str) -> Party? { @keys.get(key_id)?.party }

pub fn State.sender(self, key_id: Str) -> Sender? {
  key = try @keys.get(key_id)
  Sender { id: key_id, label: key.label, issued_by: key.issued_by }
}

// The version of a factory's day that was saved under this key.
pub fn State.version_saved_by(self, factory: Str, date: Date, retry_key: Str?) -> Int? {
  (key, _) = try @reports.find(it => it.retry_key, (factory, date, try retry_key))
  key.2
}

// `row` is none if it has been removed.
fn is_owned_by<T>(row: Private<T>?, factory: Str) -> Bool {
  if row is some(stored) { stored.owner == factory } else { true }
}

// What's in a row, whoever owns it. main.stet lets only the rules call this.
fn contents<T: Copy>(row: Private<T>?) -> T? {
  stored = try row
  stored.read(private_rows.read_as(stored.owner))
}

// What a write has added to a factory's history. It may add one entry, and so change one record.
fn newly_recorded(before: State, after: State, factory: Str) -> Change? {
  key = (factory, before.history.count_under(factory) + 1)
  if before.history.has(key) { none } else { contents(after.history.get(key))?.change }
}

// Whether the record that it names went from its `before` to its `after`, and those differ.
fn Change.took_place(self, before: State, after: State, factory: Str) -> Bool {
  match self {
    :factory(it) => it.before != it.after
      and it.before == contents(before.factories.get(factory))
      and it.after == contents(after.factories.get(factory))
    :order(it) => it.before != it.after
      and it.before == contents(before.orders.get((factory, it.order)))
      and it.after == contents(after.orders.get((factory, it.order)))
    :delivery(it) => it.took_place(before, after, factory, :deliveries)
    :shipment(it) => it.took_place(before, after, factory, :shipments)
    :inspection(it) => it.before != it.after
      and it.before == contents(before.inspections.get((factory, it.date)))
      and it.after == contents(after.inspections.get((factory, it.date)))
  }
}

fn BatchChange.took_place(
  self,
  before: State,
  after: State,
  factory: Str,
  kind: BatchKind,
) -> Bool {
  @before != @after
    and @before == contents(before.batches.get((factory, @order, kind.name, @id)))
    and @after == contents(after.batches.get((factory, @order, kind.name, @id)))
}

pub State is saved_state.Stored {
  // A key may be revoked while a request that used it is still running.
  fn check_caller(self, user: saved_state.AppUser, _now: Moment) {
    if user.key_hash is not none and not @keys.has(user.id) {
      fail error.new(401, code: "key_revoked")
    }
  }

  fn rules(before: State, after: State, edit tx: Tx) {
    // A new table won't compile until it's listed here.
    State { keys, factories, reports, orders, batches, inspections, history } = after
    author = before.party_of(tx.user_id)

    by_admin = keys.all_changes(before.keys, (_, _, _) => tx.role == admin_role)
    kept_by_admin = tx.keeps_rule("only an admin issues or revokes a key", by_admin)
    proved require kept_by_admin

    names_issuer = keys.all_changes(before.keys, (_, was, now) => {
      if now is some(key) { was is none and key.issued_by == tx.user_id } else { true }
    })

    kept_names_issuer =
      tx.keeps_rule("a key names the admin who issued it, and is never changed", names_issuer)
    proved require kept_names_issuer

    by_auditor = factories.all_changes(before.factories, (_, _, _) => author is some(:auditor))
    kept_by_auditor = tx.keeps_rule("only an auditor sets a factory's efficiency", by_auditor)
    proved require kept_by_auditor

    by_factory = reports.all_changes(before.reports, ((factory, _, _), _, _) => {
      author is some(:factory(own)) and own == factory
    })

    kept_by_factory = tx.keeps_rule("only a factory declares its hours", by_factory)
    proved require kept_by_factory

    signed = reports.all_changes(before.reports, (_, _, row) => {
      if contents(row) is some(report) { report.sent_by == before.sender(tx.user_id) } else { true }
    })

    kept_signed = tx.keeps_rule("a staffing report names the key that sent it", signed)
    proved require kept_signed

    only_added = reports.all_old_rows(before.reports, _ => false)
    kept_only_added = tx.keeps_rule("a staffing report is never changed or removed", only_added)
    proved require kept_only_added

    by_brand = orders.all_changes(before.orders, (_, _, _) => author is some(:brand))
      and batches.all_changes(before.batches, (_, _, _) => author is some(:brand))
    kept_by_brand =
      tx.keeps_rule("only the brand records orders, deliveries and shipments", by_brand)
    proved require kept_by_brand

    inspected = inspections.all_changes(before.inspections, (_, _, _) => author is some(:auditor))
    kept_inspected = tx.keeps_rule("only an auditor records an inspection", inspected)
    proved require kept_inspected

    factories_recorded = factories.all_changes(before.factories, (factory, _, _) => {
      newly_recorded(before, after, factory) is some(:factory(_))
    })

    orders_recorded = orders.all_changes(before.orders, ((factory, order), _, _) => {
      newly_recorded(before, after, factory) is some(:order(it)) and it.order == order
    })

    batches_recorded = batches.all_changes(before.batches, ((factory, order, kind, id), _, _) => {
      match newly_recorded(before, after, factory) {
        some(:delivery(it)) => kind == "deliveries" and it.order == order and it.id == id
        some(:shipment(it)) => kind == "shipments" and it.order == order and it.id == id
        else => false
      }
    })

    inspections_recorded = inspections.all_changes(before.inspections, ((factory, date), _, _) => {
      newly_recorded(before, after, factory) is some(:inspection(it)) and it.date == date
    })

    recorded = factories_recorded and orders_recorded and batches_recorded and inspections_recorded
    kept_recorded = tx.keeps_rule("each change to a record is in the history", recorded)
    proved require kept_recorded

    truthful = history.all_changes(before.history, ((factory, number), _, row) => {
      entry = contents(row) else return true
      number == before.history.count_under(factory) + 1
        and entry.change.took_place(before, after, factory)
        and entry.received_at == tx.now
        and entry.sent_by == before.sender(tx.user_id)
    })

    kept_truthful = tx.keeps_rule("an entry says just what was done, when and by whom", truthful)
    proved require kept_truthful

    history_fixed = history.all_old_rows(before.history, _ => false)
    kept_history_fixed = tx.keeps_rule("an entry is never changed or removed", history_fixed)
    proved require kept_history_fixed

    // An audit finds batches through their orders, so it would miss an orphan.
    no_orphans = batches.all_changes(before.batches, (key, _, _) => orders.has((key.0, key.1)))
      and orders.all_changes(
        before.orders,
        (key, _, _) => orders.has(key) or batches.count_under(key) == 0,
      )
    kept_no_orphans = tx.keeps_rule("every delivery and shipment has an order", no_orphans)
    proved require kept_no_orphans

    // Otherwise one factory could read another's row, and the row's own audit would fail.
    rightly_owned = factories.all_changes(before.factories, (id, _, row) => is_owned_by(row, id))
      and reports.all_changes(before.reports, (key, _, row) => is_owned_by(row, key.0))
      and orders.all_changes(before.orders, (key, _, row) => is_owned_by(row, key.0))
      and batches.all_changes(before.batches, (key, _, row) => is_owned_by(row, key.0))
      and inspections.all_changes(before.inspections, (key, _, row) => is_owned_by(row, key.0))
      and history.all_changes(before.history, (key, _, row) => is_owned_by(row, key.0))
    kept_rightly_owned =
      tx.keeps_rule("a row belongs to the factory that it's under", rightly_owned)
    proved require kept_rightly_owned

    // Reports can't be removed to make room, so only the calendar limits a day's first version.
    within_quota = reports.all_changes(
      before.reports,
      ((factory, _, version), _, _) => version == 1 or reports.count_under(factory) <= quota,
    )
      and orders.all_changes(before.orders, (key, _, _) => orders.count_under(key.0) <= quota)
      and batches.all_changes(before.batches, (key, _, _) => batches.count_under(key.0) <= quota)
    tx.guard_rule(
      "a factory's records are within its quota",
      within_quota,
      message: "This factory has too many records of that kind.",
    )

    few_revisions = history.all_changes(before.history, ((factory, _), _, row) => {
      contents(row)?.change.is_revision() != true
        or history.count_by(it => it.revisions, factory) <= max_revisions
    })

    tx.guard_rule(
      "the brand's changes to a factory's records are within their quota",
      few_revisions,
      message: "This factory's records have been changed or removed too many times.",
    )
  }
}
