// Who may do what. Handlers look inside rows only through a Viewer, and don't test the caller
// themselves.
import error
import server/http { SignedIn }
import server/private_rows { Private, Reader }
import server/saved_state { Tx }
import ./state { admin_role, Party, State }

pub type Action =
  | set_up_factory
  | read_factory
  | report_staffing
  | read_staffing
  | record_orders
  | read_orders
  | inspect
  | audit

table may(party: Party, action: Action) -> Bool {
  :auditor                | :set_up_factory  => true
  :auditor or :brand      | :read_factory    => true
  :factory(_)             | :report_staffing => true
  :auditor or :factory(_) | :read_staffing   => true
  :brand                  | :record_orders   => true
  :auditor or :brand      | :read_orders     => true
  :auditor                | :inspect         => true
  :auditor                | :audit           => true
  _                       | _                => false
}

// Who README.md lets use each kind of route. This doesn't read `may`, so a wrong row can't pass.
spec fn is_entitled(party: Party?, action: Action) -> Bool {
  match action {
    :set_up_factory | :inspect | :audit => party is some(:auditor)
    :record_orders => party is some(:brand)
    :report_staffing => party is some(:factory(_))
    :read_factory | :read_orders => party is some(:auditor) or party is some(:brand)
    :read_staffing => party is some(:auditor) or party is some(:factory(_))
  }
}

spec fn is_admitted(state: State, key_id: Str, factory: Str, action: Action) -> Bool {
  is_entitled(state.party_of(key_id), action)
    and state.factories.has(factory)
    and if state.party_of(key_id) is some(:factory(own)) { own == factory }
}

// Whether the key's role allows the action. An admin has no key, and so has no role here.
fn is_allowed(state: State, key_id: Str, action: Action) -> Bool {
  state.party_of(key_id) is some(party) and may(party, action)
}

fn check_role(state: State, key_id: Str, action: Action) {
  if not is_allowed(state, key_id, action) { fail error.forbidden("Your role doesn't allow that.") }
}

// Another factory is refused just as one that doesn't exist is.
fn check_factory(state: State, key_id: Str, factory: Str, action: Action) {
  check_role(state, key_id, action)
  is_hidden = state.party_of(key_id) is some(:factory(own)) and own != factory
  if is_hidden or not state.factories.has(factory) {
    fail error.not_found("There's no such factory.")
  }
}

pub fn permit(state: State, caller: SignedIn<Text>, action: Action) {
  claim succeeds == is_entitled(state.party_of(caller.id), action)

  check_role(state, caller.id, action)
}

// A change is judged by its `tx`, as `State.rules` judges it, so that those rules can be proved.
pub fn permit_change(state: State, tx: Tx, action: Action) {
  claim succeeds == is_entitled(state.party_of(tx.user_id), action)

  check_role(state, tx.user_id, action)
}

pub fn permit_key_change(tx: Tx) {
  if tx.role != admin_role { fail error.forbidden() }
}

// Lets a handler read the rows of one factory. Nothing that's worked out for a viewer who doesn't
// see inspections may depend on one.
pub check Viewer { reader: Reader, pub readonly sees_inspections: Bool }

pub fn viewer_for(state: State, caller: SignedIn<Text>, factory: Str, action: Action) -> Viewer {
  claim succeeds == is_admitted(state, caller.id, factory, action)
  claim if succeeds { result.reader.owner == factory }
  claim if succeeds {
    result.sees_inspections == (state.party_of(caller.id) is some(:auditor))
  }

  // A factory can't read another's rows, or touch what it's judged against.
  claim if succeeds and state.party_of(caller.id) is some(:factory(own)) {
    result.reader.owner == own and action is :report_staffing | :read_staffing
  }

  check_factory(state, caller.id, factory, action)
  sees_inspections = is_allowed(state, caller.id, :inspect)
  Viewer { reader: private_rows.read_as(factory), sees_inspections }
}

// The same, inside a change.
pub fn writer_for(state: State, tx: Tx, factory: Str, action: Action) -> Viewer {
  claim succeeds == is_admitted(state, tx.user_id, factory, action)
  claim if succeeds { result.reader.owner == factory }
  claim if succeeds {
    result.sees_inspections == (state.party_of(tx.user_id) is some(:auditor))
  }

  claim if succeeds and state.party_of(tx.user_id) is some(:factory(own)) {
    result.reader.owner == own and action is :report_staffing | :read_staffing
  }

  check_factory(state, tx.user_id, factory, action)
  sees_inspections = is_allowed(state, tx.user_id, :inspect)
  Viewer { reader: private_rows.read_as(factory), sees_inspections }
}

// What's in a row, for claims. It's none if there's no row, or it's another factory's.
pub spec fn Viewer.sees<T: Copy>(self, row: Private<T>?) -> T? { (try row).read(@reader) }

pub fn Viewer.open<T: Copy>(self, stored: Private<T>) -> T {
  claim stored.owner == @reader.owner

  stored.read(@reader) else panic("a handler only looks up its own factory's rows")
}

fn refusal(state: State, key_id: Str, factory: Str, action: Action) -> error.Error? {
  check_factory(state, key_id, factory, action) catch refused { return refused }
  none
}

// Whether a factory's key is refused, and in what words, depends on nothing that's stored but that
// key and its own factory. Nothing calls this: it's here to be proved.
pub fn refusal_keeps_secrets(
  one: State,
  other: State,
  key_id: Str,
  factory: Str,
  action: Action,
) -> ProofOnly<Bool> fails nothing {
  claim result

  some(:factory(own)) = one.party_of(key_id) else return proof_only(true)
  is_same_for_it = other.party_of(key_id) == one.party_of(key_id)
    and other.factories.has(own) == one.factories.has(own)
  if not is_same_for_it { return proof_only(true) }

  (first, second) = (refusal(one, key_id, factory, action), refusal(other, key_id, factory, action))
  proof_only(identical(first, second))
}
