// What a write does when it's sent again under the same `idempotency-key`.
import random
import tasks
import server/scenarios { kill, move_clock, start, stored_rows, write_bytes }
import ./scenes {
  batch, floor_of, holder_of, hours_each, issue_factory_key, issue_key, one_shift, set_up,
  set_up_example, shirt, with_retry_key, with_server,
}

with scenarios

const reports = "/factories/delta/staffing"

test "a late retry doesn't undo a correction" {
  with_server(() => {
    delta = set_up_example(retry_key: "a")
    (day, first) = ("{reports}/2027-01-05", with_retry_key(delta.factory, "a"))
    expect with_retry_key(delta.factory, "b").put(day, hours_each(12)).int_at("version") == 2
    kill()
    start([])

    retry = first.put(day, hours_each(8))
    expect retry.status() == 200 and retry.int_at("version") == 1
    expect delta.factory.get(reports).int_at("items.size") == 3  // One is the day before's.
    expect delta.example_audit().json_at("flags") == "[]"

    reused = first.put(day, hours_each(9))
    expect reused.status() == 409 and reused.text_at("error") == "key_reused"

    expect delta.factory.put(day, hours_each(8)).int_at("version") == 3
    expect delta.example_audit().json_at("flags.0.shortfall_minutes") == "1360.000"
  })
}

test "a long key takes no more room than a short one" {
  with_server(() => {
    delta = set_up("delta")
    for (date, key) in [("2027-02-01", "a"), ("2027-02-02", "a".repeat(20_000))] {
      reply = with_retry_key(delta.factory, key).put("{reports}/{date}", hours_each(8))
      expect reply.status() == 200
    }

    sizes = stored_rows().filter(row => row.table == "reports").map(row => row.value.size)
    expect sizes.size == 2 and sizes[0] == sizes[1]
  })
}

test "an empty header isn't a key" {
  with_server(() => {
    client = with_retry_key(set_up("delta").factory, "")
    versions = [8, 12, 8].map(it => client.put("{reports}/2027-02-01", hours_each(it)))
    expect versions.map(reply => reply.int_at("version")) == [1, 2, 3]
  })
}

// A report as it was sent. There are few of each part, so that they often meet.
data Sent { factory: Text, date: Text, workers: Int, retry_key: Text? }

fn any_report(edit rng: random.Rng) -> Sent {
  // The long keys differ only at their ends.
  keys: List<Text?> = [none, "a", "A", "{"k".repeat(2000)}1", "{"k".repeat(2000)}2"]
  Sent {
    factory: ["delta", "delta2"][rng.below(2)],
    date: ["2027-02-01", "2027-02-02"][rng.below(2)],
    workers: rng.below(3),
    retry_key: keys[rng.below(keys.size)],
  }
}

// The version that a report is answered with, or none if it's refused. `versions` are the reports
// that were saved for its factory's day.
fn expected_version(sent: Sent, versions: [Sent]) -> Int? {
  for at, saved in versions {
    if sent.retry_key is not none and saved.retry_key == sent.retry_key {
      return if saved.workers == sent.workers { at + 1 } else { none }
    }
  }

  if versions.last()?.workers == sent.workers { versions.size } else { versions.size + 1 }
}

test "a report is saved once for each key, whatever comes between its tries" (seed: u64) {
  set_time_limit(2m)
  with_server(() => {
    var rng = random.new(seed), saved = List<Sent>()
    auditor = set_up("delta").auditor
    _ = set_up("delta2")
    clients = Map.of(["delta", "delta2"], id => {
      (copy id, List.filled_by(2, _ => holder_of(issue_factory_key(id))))
    })

    for step in 0..40 {
      if step == 20 {
        kill()
        move_clock(400 * 24h)
        start([])
      }

      sent = any_report(edit rng)
      versions = saved.filter(it => it.factory == sent.factory and it.date == sent.date)
      client = with_retry_key(clients[sent.factory][rng.below(2)], sent.retry_key)
      reply = client.put("/factories/{sent.factory}/staffing/{sent.date}", one_shift(sent.workers))
      if expected_version(sent, versions) is some(version) {
        expect reply.int_at("version") == version
        expect reply.int_at("shifts.0.workers") == sent.workers
        if version > versions.size { saved.push(sent) }
      } else {
        expect reply.status() == 409 and reply.text_at("error") == "key_reused"
      }

      listed = auditor.get("/factories/{sent.factory}/staffing").int_at("items.size")
      expect listed == saved.count(it => it.factory == sent.factory)
    }
  })
}

test "no route lets a retry undo the write that came after it" {
  with_server(() => {
    delta = set_up_example()
    (factory, order) = ("/factories/delta", "/factories/delta/orders/PO-1")
    details = `{"name":"Delta","max_efficiency_percent":80}`
    inspection = "{factory}/inspections/2027-01-01"
    (few, many) = (batch("2027-01-05", 1), batch("2027-01-05", 2))
    (client, method, path, first, second) = each(
      (delta.factory, "PUT", "{reports}/2027-01-05", hours_each(7), hours_each(12)),
      (delta.auditor, "PUT", "{factory}", "{details}", details.replace("80", "99")),
      (delta.brand, "PUT", "{order}", shirt.replace("20", "30"), shirt.replace("20", "17")),
      (delta.brand, "PUT", "{order}/deliveries/D-1", few, many),
      (delta.brand, "PUT", "{order}/shipments/S-1", few, many),
      (delta.brand, "DELETE", "{order}/shipments/S-1", "", many),
      (delta.auditor, "PUT", inspection, floor_of(10, 5, "8"), floor_of(10, 9, "8")),
    )

    answered = with_retry_key(client, "a").call(method, path, first)
    expect answered.status() < 300
    expect with_retry_key(client, "b").put(path, second).status() == 200
    rows = stored_rows()
    retry = with_retry_key(client, "a").call(method, path, first)
    expect retry.status() == answered.status() and retry.body == answered.body
    expect stored_rows() == rows
  })
}

test "whatever fails, a version that was saved keeps its key" {
  with_server(() => {
    (delta, day) = (set_up("delta"), "{reports}/2027-02-01")
    first = with_retry_key(delta.factory, "a")
    _ = simulate(() => first.put(day, hours_each(8)))
    was_saved = delta.factory.get(reports).int_at("items.size") == 1

    expect delta.factory.put(day, hours_each(12)).status() == 200
    expect first.put(day, hours_each(8)).int_at("version") == if was_saved { 1 } else { 2 }
  })
}

test "tries that race a correction save one version between them" {
  with_server(() => {
    delta = set_up("delta")
    versions = simulate(only: [], () => tasks.map_index(3, step => {
      (key, hours) = if step == 1 { ("b", 12) } else { ("a", 8) }
      client = with_retry_key(delta.factory, key)
      client.put("{reports}/2027-02-01", hours_each(hours)).int_at("version")
    }))

    expect versions[0] == versions[2] and versions[0] != versions[1]
    expect delta.factory.get(reports).int_at("items.size") == 2
  })
}

test "the brand's `idempotency-key` belongs to the API key that sent it" {
  with_server(() => {
    (delta, shipment) = (set_up_example(), "/factories/delta/orders/PO-1/shipments/S-1")
    for (key, garments) in [("a", 450), ("b", 400), ("a", 450)] {
      reply = with_retry_key(delta.brand, key).put(shipment, batch("2027-01-05", garments))
      expect reply.status() == 200
    }

    expect delta.example_audit().json_at("shortfall_minutes") == "0.000"

    other = with_retry_key(holder_of(issue_key("Other", "brand")), "a")
    expect other.put(shipment, batch("2027-01-05", 450)).status() == 200
    expect delta.example_audit().json_at("shortfall_minutes") == "360.000"
    expect delta.entry_count() == 7
  })
}

// A TestClient sends only one header of each name, so this request is written out.
test "a report with two `idempotency-key` headers is refused" {
  with_server(() => {
    (delta, body) = (set_up_example(), one_shift(14))
    head: List<Text> = [
      "PUT {reports}/2027-01-05 HTTP/1.1",
      "host: 127.0.0.1",
      "authorization: Bearer {issue_factory_key("delta").text_at("token")}",
      "content-type: application/json",
      "content-length: {body.size}",
      "idempotency-key: a",
      "idempotency-key: b",
    ]

    reply = write_bytes("payroll", "{head.join("\r\n")}\r\n\r\n{body}", 5s).bytes()
    expect reply.starts_with("HTTP/1.1 400 ") and reply.contains("it was sent more than once")
    expect delta.factory.get(reports).int_at("items.size") == 2
  })
}
