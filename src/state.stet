// The stored data, and the rules that every change to it has to pass.
part state/changes, state/rules

import error
import json { Json }
import time { Date }
import server/private_rows { Private }
import server/saved_state { Tx }
import server/store
import ./capacity { max_shifts, Efficiency, Floor, Shift }
import ./fabric { Batch }
import ./quotas { max_revisions, quota }
import ./records { GarmentMinutes }

const id_characters = ascii_set("ABCDEFGHIJKLMNOPQRSTUVWXYZabcdefghijklmnopqrstuvwxyz0123456789-_")

// An id that the client chooses, such as a supplier code or an order number.
pub type Id = Text
  where 1 <= it.size <= 64 and it.bytes.all(byte => id_characters.has(byte)),
    "must be 1 to 64 letters, digits, hyphens or underscores"

pub type Name = Text
  where not it.is_blank() and it.char_count() <= 200, "must be 1 to 200 characters, and not blank"

// Who a key speaks for.
pub type Party = auditor | brand | factory(Id)

// An API key. Only its hash is kept. `issued_by` is an admin's name, which older keys don't have.
pub data ApiKey { hash: Text, label: Name, party: Party, issued_by: Text? = none }

pub data KeyIndexes { hash: store.Index<Text> }

pub KeyIndexes is store.Indexes<Text, ApiKey> {
  fn add_keys(edit self, _id: Text, key: ApiKey) { @hash.add_unique(key.hash) }
}

// The key that sent a record. It's a copy, so that it outlasts the key.
pub data Sender { id: Text, label: Name, issued_by: Text? }
pub Sender is Json { writes_null = true }

// The role of those in ADMIN_TOKENS. Everyone else signs in with a key, as that key's id.
pub const admin_role = 1

pub data Factory { name: Name, max_efficiency: Efficiency }
pub Factory is Json { max_efficiency as "max_efficiency_percent" }

// A `where`'s message can't name a constant, so staffing.tests checks that the two agree.
pub type Shifts = List<Shift> where it.size <= max_shifts, "can't have more than 50 shifts"

// Any report that can be saved can be audited.
claim every shifts: Shifts { shifts.size <= max_shifts }

pub data Report {
  shifts: Shifts,
  received_at: Moment,
  sent_by: Sender? = none,  // Older reports don't have it.

  // The hash of its `idempotency-key` header, so that a long one takes no more room.
  retry_key: Text? = none,
}

pub data ReportIndexes { retry_key: store.Index<(Text, Date, Text)> }

pub ReportIndexes is store.Indexes<(Text, Date, Int), Private<Report>> {
  fn add_keys(edit self, key: (Text, Date, Int), stored: Private<Report>) {
    retry_key = stored.read_for_index(@retry_key).retry_key else return
    @retry_key.add_unique((key.0, key.1, retry_key))
  }
}

pub data Order is Json { garment: Name, sewing_minutes: GarmentMinutes }

// These names appear in paths and in stored keys.
pub type BatchKind = deliveries | shipments
pub BatchKind is Json

// A Private row's owner is the factory that it's about, whose id begins the row's key.
pub type State {
  pub keys: store.Table<Text, ApiKey, store.InMemory, KeyIndexes> = store.Table(),
  pub factories: store.Table<Text, Private<Factory>> = store.Table(),

  // By factory, date and version. A day's versions count up from 1.
  pub reports: store.Table<(Text, Date, Int), Private<Report>, store.InMemory, ReportIndexes> =
    store.Table(),

  // By factory and id.
  pub orders: store.Table<(Text, Text), Private<Order>> = store.Table(),

  // By factory, order, kind and id.
  pub batches: store.Table<(Text, Text, Text, Text), Private<Batch>> = store.Table(),

  // By factory and date.
  pub inspections: store.Table<(Text, Date), Private<Floor>> = store.Table(),

  // By factory and number. A factory's entries count up from 1.
  pub history: store.Table<(Text, Int), Private<HistoryEntry>, store.InMemory, HistoryIndexes> =
    store.Table(),
}

pub State is store.Tables

pub const database = saved_state.Database<State>.new()

pub fn State.party_of(self, key_id: Str) -> Party? { @keys.get(key_id)?.party }

pub fn State.sender(self, key_id: Str) -> Sender? {
  key = try @keys.get(key_id)
  Sender { id: key_id, label: key.label, issued_by: key.issued_by }
}

// The version of a factory's day that was saved under this key.
pub fn State.version_saved_by(self, factory: Str, date: Date, retry_key: Str?) -> Int? {
  (key, _) = try @reports.find(it => it.retry_key, (factory, date, try retry_key))
  key.2
}

pub State is saved_state.Stored {
  // A key may be revoked while a request that used it is still running.
  fn check_caller(self, user: saved_state.AppUser, _now: Moment) {
    if user.key_hash is not none and not @keys.has(user.id) {
      fail error.new(401, code: "key_revoked")
    }
  }

  // Each rule is checked on every write, and `proved require` shows that no route can break it.
  // That line has to be in this function, and not in a helper.
  fn rules(before: State, after: State, edit tx: Tx) {
    // Access
    author = before.party_of(tx.user_id)
    var kept =
      tx.keeps_rule("only an admin issues or revokes a key", keys_are_by_admin(before, after, tx))
    proved require kept

    kept = tx.keeps_rule(
      "a key names the admin who issued it, and is never changed",
      keys_name_issuer(before, after, tx),
    )
    proved require kept

    kept = tx.keeps_rule(
      "only an auditor sets a factory's efficiency",
      factories_are_by_auditor(before, after, author),
    )
    proved require kept

    kept = tx.keeps_rule(
      "only a factory declares its hours",
      reports_are_by_factory(before, after, author),
    )
    proved require kept

    kept = tx.keeps_rule(
      "only the brand records orders, deliveries and shipments",
      orders_are_by_brand(before, after, author),
    )
    proved require kept

    kept = tx.keeps_rule(
      "only an auditor records an inspection",
      inspections_are_by_auditor(before, after, author),
    )
    proved require kept

    // Reports and the history
    kept = tx.keeps_rule(
      "a staffing report names the key that sent it",
      reports_name_sender(before, after, tx),
    )
    proved require kept

    kept = tx.keeps_rule(
      "a staffing report is never changed or removed",
      reports_are_permanent(before, after),
    )
    proved require kept

    kept =
      tx.keeps_rule("each change to a record is in the history", history_is_complete(before, after))
    proved require kept

    kept = tx.keeps_rule(
      "an entry says just what was done, when and by whom",
      history_is_true(before, after, tx),
    )
    proved require kept

    kept =
      tx.keeps_rule("an entry is never changed or removed", history_is_permanent(before, after))
    proved require kept

    // Where rows are stored
    kept =
      tx.keeps_rule("every delivery and shipment has an order", batches_have_orders(before, after))
    proved require kept

    kept = tx.keeps_rule(
      "a row belongs to the factory that it's under",
      rows_are_rightly_owned(before, after),
    )
    proved require kept

    // Quotas. An honest request can reach one, so these aren't proved, and refuse it with 409.
    tx.guard_rule(
      "a factory's records are within its quota",
      records_are_within_quota(before, after),
      message: "This factory has too many records of that kind.",
    )

    tx.guard_rule(
      "the brand's changes to a factory's records are within their quota",
      revisions_are_within_quota(before, after),
      message: "This factory's records have been changed or removed too many times.",
    )
  }
}
