// The stored data, and the rules that every change to it has to pass.
import error
import server/private_rows { Private }
import server/saved_state { Tx }
import server/store
import ./capacity { Efficiency }

const id_characters = ascii_set("ABCDEFGHIJKLMNOPQRSTUVWXYZabcdefghijklmnopqrstuvwxyz0123456789-_")

// An id that the client chooses, such as a supplier code or an order number.
pub type Id = Text
  where 1 <= it.size <= 64 and it.bytes.all(byte => id_characters.has(byte)),
    "must be 1 to 64 letters, digits, hyphens or underscores"

pub type Name = Text
  where not it.is_blank() and it.char_count() <= 200, "must be 1 to 200 characters, and not blank"

// Who a key speaks for.
pub type Party = auditor | brand | factory(Id)

// An API key. Only its hash is kept.
pub data ApiKey { hash: Text, label: Name, party: Party }

pub data KeyIndexes { hash: store.Index<Text> }

pub KeyIndexes is store.Indexes<Text, ApiKey> {
  fn add_keys(edit self, _id: Text, key: ApiKey) { @hash.add_unique(key.hash) }
}

// The role of those in ADMIN_TOKENS. Everyone else signs in with a key, as that key's id.
pub const admin_role = 1

pub data Factory { name: Name, max_efficiency: Efficiency }

// A Private row's owner is the factory that it's about, whose id begins the row's key.
pub type State {
  pub keys: store.Table<Text, ApiKey, store.InMemory, KeyIndexes> = store.Table(),
  pub factories: store.Table<Text, Private<Factory>> = store.Table(),
}

pub State is store.Tables

pub const database = saved_state.Database<State>.new()

pub fn State.party_of(self, key_id: Str) -> Party? { @keys.get(key_id)?.party }

pub State is saved_state.Stored {
  // A key may be revoked while a request that used it is still running.
  fn check_caller(self, user: saved_state.AppUser, _now: Moment) {
    if user.key_hash is not none and not @keys.has(user.id) {
      fail error.new(401, code: "key_revoked")
    }
  }

  fn rules(before: State, after: State, edit tx: Tx) {
    // A new table won't compile until it's listed here.
    State { keys, factories } = after
    author = before.party_of(tx.user_id)

    by_admin = keys.all_changes(before.keys, (_, _, _) => tx.role == admin_role)
    tx.guard_rule("only an admin issues or revokes a key", by_admin)

    by_auditor = factories.all_changes(before.factories, (_, _, _) => author is some(:auditor))
    tx.guard_rule("only an auditor sets a factory's efficiency", by_auditor)
  }
}
