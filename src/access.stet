// Who may do what. Handlers look inside rows only through a Viewer, and don't test the caller
// themselves.
import error
import server/http { SignedIn }
import server/private_rows { Private, Reader }
import ./state { Party, State }

pub type Action =
  | set_up_factory
  | read_factory
  | report_staffing
  | read_staffing
  | record_orders
  | read_orders
  | audit

table may(party: Party, action: Action) -> Bool {
  :auditor                | :set_up_factory  => true
  :auditor or :brand      | :read_factory    => true
  :factory(_)             | :report_staffing => true
  :auditor or :factory(_) | :read_staffing   => true
  :brand                  | :record_orders   => true
  :auditor or :brand      | :read_orders     => true
  :auditor                | :audit           => true
  _                       | _                => false
}

// Fails unless the caller's role allows the action. An admin has no key, and so has no role here.
pub fn permit(state: State, caller: SignedIn<Text>, action: Action) {
  if not (state.party_of(caller.id) is some(party) and may(party, action)) {
    fail error.forbidden("Your role doesn't allow that.")
  }
}

// Lets a handler read the rows of one factory.
pub check Viewer { reader: Reader }

pub fn viewer_for(state: State, caller: SignedIn<Text>, factory: Str, action: Action) -> Viewer {
  claim if succeeds {
    state.party_of(caller.id) is some(party) and may(party, action)
  }

  // A factory can't read another's rows.
  claim if succeeds and state.party_of(caller.id) is some(:factory(own)) {
    result.reader.owner == own
  }

  permit(state, caller, action)
  is_hidden = state.party_of(caller.id) is some(:factory(own)) and own != factory
  if is_hidden or not state.factories.has(factory) {
    fail error.not_found("There's no such factory.")
  }

  Viewer { reader: private_rows.read_as(factory) }
}

pub fn Viewer.open<T: Copy>(self, stored: Private<T>) -> T {
  claim stored.owner == @reader.owner

  stored.read(@reader) else panic("a handler only looks up its own factory's rows")
}
