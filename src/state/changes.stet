// What a factory's history holds, and how it's indexed.
part of state

// What a write did to one record. `before` is none if it was added, and `after` if it was removed.
pub type Change =
  | factory(FactoryChange)
  | order(OrderChange)
  | delivery(BatchChange)
  | shipment(BatchChange)
  | inspection(InspectionChange)

pub data FactoryChange { before: Factory?, after: Factory? }
pub data OrderChange { order: Text, before: Order?, after: Order? }
pub data BatchChange { order: Text, id: Text, before: Batch?, after: Batch? }
pub data InspectionChange { date: Date, before: Floor?, after: Floor? }

pub Change is Json { tag = :member("kind") }
pub FactoryChange is Json { writes_null = true }
pub OrderChange is Json { writes_null = true }
pub BatchChange is Json { writes_null = true }
pub InspectionChange is Json { writes_null = true }

pub fn BatchKind.change(self, take change: BatchChange) -> Change {
  match self {
    :deliveries => :delivery(change)
    :shipments => :shipment(change)
  }
}

pub data HistoryEntry { change: Change, received_at: Moment, sent_by: Sender }

// Whether the brand changed or removed a record that was already there. The top of
// src/corrections.stet says how that differs from a correction.
fn Change.is_revision(self) -> Bool {
  match self {
    :factory(_) | :inspection(_) => false
    :order(it) => it.before is not none
    :delivery(it) | :shipment(it) => it.before is not none
  }
}

fn Change.alters_efficiency(self) -> Bool {
  self is :factory(it) and it.before is some(was) and was.max_efficiency != it.after?.max_efficiency
}

fn Change.corrects_inspection(self) -> Bool { self is :inspection(it) and it.before is not none }

// By factory, so that neither a write nor an audit has to read the whole history.
pub data HistoryIndexes {
  revisions: store.Index<Text>,
  efficiency_changes: store.Index<Text>,
  inspection_changes: store.Index<Text>,
}

pub HistoryIndexes is store.Indexes<(Text, Int), Private<HistoryEntry>> {
  fn add_keys(edit self, key: (Text, Int), stored: Private<HistoryEntry>) {
    change = stored.read_for_index(@revisions).change
    if change.is_revision() { @revisions.add(key.0) }
    if change.alters_efficiency() { @efficiency_changes.add(key.0) }
    if change.corrects_inspection() { @inspection_changes.add(key.0) }
  }
}
