// Drawn writes go to the server and to a plain ledger, written from README.md, which calls none of
// the code that it's compared with.
import json
import random
import server/scenarios { Reply }
import ./samples { january }
import ./scenes { batch, floor_of, set_up, with_server, Parties }

with scenarios

const last_day = 7

// A write of one record. `body` is "null" for a removal, and `figure` is an efficiency, an order's
// minutes, or a batch's or an inspection's day.
data Write { kind: Text, order: Text = "", id: Text = "", body: Text, figure: Int }

fn Write.path(self) -> Text {
  match @kind {
    "factory" => ""
    "order" => "/orders/{@order}"
    "inspection" => "/inspections/{january(@figure)}"
    "delivery" => "/orders/{@order}/deliveries/{@id}"
    else => "/orders/{@order}/shipments/{@id}"
  }
}

fn Write.is_by_auditor(self) -> Bool { @kind == "factory" or @kind == "inspection" }

fn factory_write(name: Str, efficiency: Int) -> Write {
  body = json.object().put("name", name).put("max_efficiency_percent", efficiency).finish()
  Write { kind: "factory", body, figure: efficiency }
}

// There are few values, so that records are often repeated and put back.
fn any_write(edit rng: random.Rng) -> Write {
  (order, name) = (["b", "PO-9", "PO-10"][rng.below(3)], ["One", "Two"][rng.below(2)])
  is_unusual = rng.below(5) == 0
  match rng.below(12) {
    0 => factory_write(name, if is_unusual { 90 } else { 100 })
    1..=4 => {
      figure = if is_unusual { 17 } else { 20 }
      body = "\{\"garment\":\"{name}\",\"sewing_minutes\":{figure}.000}"
      Write { kind: "order", order, body, figure }
    }
    5 | 6 => {
      body: Text = if is_unusual { "null" } else { floor_of(2, 1 + rng.below(2), "8.00") }
      Write { kind: "inspection", body, figure: 1 + rng.below(3) }
    }
    else => {
      (kind, id) = (["delivery", "shipment"][rng.below(2)], "{rng.below(2)}")
      figure = 2 + rng.below(last_day - 2)
      body: Text = if is_unusual { "null" } else { batch("{january(figure)}", 1 + rng.below(2)) }
      Write { kind, order, id, body, figure }
    }
  }
}

// Each entry is a write, and the one that it replaced.
data Ledger { records: Map<Text, Write> = Map(), entries: List<(Write?, Write)> = [] }

// Returns the status that the server should give.
fn Ledger.apply(edit self, write: Write) -> Int {
  before = @records.get(write.path())
  is_removal = write.body == "null"
  if write.id != "" and not @records.has("/orders/{write.order}") { return 404 }
  if is_removal and before is none { return 404 }

  if before?.body != write.body { @entries.push((before, write)) }
  if is_removal {
    _ = @records.swap_remove(write.path())
    return 204
  }

  @records[write.path()] = write
  200
}

fn Ledger.is_corrected(self, order: Str) -> Bool {
  @entries.any(((before, write)) => {
    write.order == order and before is some(was) and (write.id != "" or was.figure != write.figure)
  })
}

// A day that's left out sets no bound.
fn Ledger.corrected_orders(self, from: Int?, to: Int?) -> List<Text> {
  in_ascii_order: List<Text> = ["PO-10", "PO-9", "b"]
  in_ascii_order.filter(order => {
    writes = @entries.map(((_, write)) => write)
    days = writes
      .filter(it => it.order == order and it.id != "" and it.body != "null")
      .map(it => it.figure)
    (first, last) = (days.min() else return false, days.max() else return false)
    @is_corrected(order) and any day in first..=last { (from else day) <= day <= (to else day) }
  })
}

fn Parties.send(self, write: Write) -> Reply {
  (client, path) = (if write.is_by_auditor() { @auditor } else { @brand }, "{@path}{write.path()}")
  if write.body == "null" { client.delete(path) } else { client.put(path, write.body) }
}

fn expect_history(listed: Reply, ledger: Ledger) {
  items = json.parse(listed.body)
  expect listed.int_at("items.size") == ledger.entries.size
  for at, (before, write) in ledger.entries {
    entry = items.at("items").item(at)
    expect entry.at("kind").text() == write.kind
    expect (entry.at("order").opt_text() else "") == write.order
    expect (entry.at("id").opt_text() else "") == write.id
    if write.kind == "inspection" { expect entry.at("date").text() == "{january(write.figure)}" }
    expect entry.at("before").json() == (before?.body else "null")
    expect entry.at("after").json() == write.body
    expect entry.at("sent_by").at("label").text()
      == if write.is_by_auditor() { "auditor" } else { "brand" }
  }
}

// A short span from each day, and each way of leaving dates out.
fn any_bounds(edit rng: random.Rng) -> List<(Int?, Int?)> {
  day = 1 + rng.below(last_day)
  var bounds: List<(Int?, Int?)> = [(none, none), (day, none), (none, day)]
  for from in 1..=last_day { bounds.push((from, from + rng.below(2))) }

  bounds
}

test "the history and an audit's corrections are those of a plain ledger" (seed: u64) {
  set_time_limit(2m)
  with_server(() => {
    var rng = random.new(seed), ledgers = [Ledger {}, Ledger {}]
    ids = ["delta", "delta2"]
    parties = ids.map(id => set_up(id))
    for at, id in ids { _ = ledgers[at].apply(factory_write("{id} Garments", 100)) }

    for _ in 0..24 + rng.below(72) {
      (at, write) = (rng.below(2), any_write(edit rng))
      expect parties[at].send(write).status() == ledgers[at].apply(write)
    }

    for at in 0..ids.size {
      ledger = ledgers[at]
      expect_history(parties[at].history(), ledger)
      is_eased = ledger.entries.any(((_, write)) => write.kind == "factory" and write.figure != 100)
      is_reinspected = ledger.entries.any(((before, _)) => before?.kind == "inspection")
      for (from, to) in any_bounds(edit rng) {
        found = parties[at].audit(from.map(january), to.map(january))
        expect found.json_at("corrected_orders") == json.encode(ledger.corrected_orders(from, to))
        expect found.json_at("efficiency_corrected") == "{is_eased}"
        expect found.json_at("inspections_corrected") == "{is_reinspected}"
      }

      // The default dates shrink as the deliveries and shipments go, and must hide no order.
      for standing in ledger.records.values().filter(it => it.id != "") {
        removal = Write { ..standing, body: "null" }
        expect parties[at].send(removal).status() == ledgers[at].apply(removal)
        expect parties[at].audit().json_at("corrected_orders")
          == json.encode(ledgers[at].corrected_orders(none, none))
      }
    }
  })
}
