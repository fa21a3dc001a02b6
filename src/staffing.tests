import json
import tasks
import server/scenarios { kill, start, stored_rows, wait }
import ./scenes {
  admin, holder_of, hours_each, issue_factory_key, one_shift, second_admin, set_up, set_up_example,
  with_retry_key, with_server,
}

with scenarios

const reports = "/factories/delta/staffing"

test "a correction keeps what was declared before, and a repeat isn't a correction" {
  with_server(() => {
    delta = set_up("delta")
    versions = [10, 10, 12, 10].map(workers => {
      delta.factory.put("{reports}/2027-02-01", one_shift(workers)).int_at("version")
    })

    expect versions == [1, 1, 2, 3]
    saved = delta.auditor.get(reports)
    expect [0, 1, 2].map(at => saved.int_at("items.{at}.shifts.0.workers")) == [10, 12, 10]
  })
}

fn sender(id: Str, label: Str, issued_by: Str) -> Text {
  json.object().put("id", id).put("label", label).put("issued_by", issued_by).finish()
}

test "each version names the key that sent it, even once that's revoked" {
  with_server(() => {
    delta = set_up_example()
    payroll_id = admin().get("/keys").text_at("items.2.id")
    issued = second_admin().post("/keys", `{"label":"Other","role":"factory","factory":"delta"}`)
    expect holder_of(issued).put("{reports}/2027-01-04", hours_each(12)).status() == 200
    expect admin().delete("/keys/{issued.text_at("id")}").status() == 204
    kill()
    start([])

    saved = delta.factory.get(reports)
    expect saved.json_at("items.0.sent_by") == sender(payroll_id, "Payroll", "root")
    expect saved.int_at("items.1.version") == 2
    expect saved.json_at("items.1.sent_by") == sender(issued.text_at("id"), "Other", "sam")
  })
}

test "repeating or retrying another key's report doesn't make it one's own" {
  with_server(() => {
    _ = set_up_example(retry_key: "a")
    other = with_retry_key(holder_of(issue_factory_key("delta")), each(none, some("a")))
    expect other.put("{reports}/2027-01-05", hours_each(8)).text_at("sent_by.label") == "Payroll"
  })
}

test "repeating a report stores nothing, even under a new idempotency key" {
  with_server(() => {
    delta = set_up("delta")
    expect delta.factory.put("{reports}/2027-02-01", one_shift(10)).status() == 200
    rows = stored_rows().size
    for attempt in 1..=3 {
      client = delta.factory.with_header("idempotency-key", "attempt-{attempt}")
      expect client.put("{reports}/2027-02-01", one_shift(10)).int_at("version") == 1
    }

    expect stored_rows().size == rows
  })
}

test "corrections that are sent at the same time are all kept" {
  with_server(() => {
    delta = set_up("delta")
    versions = simulate(only: [], () => tasks.map_index(3, workers => {
      delta.factory.put("{reports}/2027-02-01", one_shift(workers)).int_at("version")
    }))

    expect versions.sorted() == [1, 2, 3]
  })
}

test "nobody else declares a factory's hours, and another factory can't read them" {
  with_server(() => {
    (delta, lotus) = (set_up("delta"), set_up("lotus"))
    statuses = [delta.auditor, delta.brand, lotus.factory].map(client => {
      client.put("{reports}/2027-02-01", one_shift(1)).status()
    })

    expect statuses == [403, 403, 404]
    expect lotus.factory.get(reports).status() == 404
    expect delta.factory.get(reports).body == `{"items":[]}`
  })
}

test "impossible staffing is refused, and leaving out the shifts doesn't declare a day closed" {
  with_server(() => {
    delta = set_up("delta")
    bodies = [
      `{}`,
      `{"shifts":null}`,
      `{"shifts":[{"workers":-1,"hours":8}]}`,
      `{"shifts":[{"workers":1,"hours":24.01}]}`,
      `{"shifts":[{"workers":1,"hours":7.333}]}`,
    ]

    for body in bodies {
      expect delta.factory.put("{reports}/2027-02-01", body).status() == 400
    }

    for date in ["2027-02-30", "0227-02-01"] {
      expect delta.factory.put("{reports}/{date}", one_shift(1)).status() == 404
    }

    expect delta.factory.put("{reports}/2027-02-01", `{"shifts":[]}`).int_at("version") == 1
  })
}

test "a day can be reported once it has begun anywhere" {
  with_server(() => {
    delta = set_up("delta")
    expect delta.factory.put("{reports}/2027-03-02", one_shift(1)).text_at("error") == "future_date"
    wait(1h)
    expect delta.factory.put("{reports}/2027-03-02", one_shift(1)).status() == 200
  })
}

test "a report has up to 50 shifts, of up to 100,000 workers" {
  with_server(() => {
    (delta, day) = (set_up_example(), "{reports}/2027-01-05")
    replies = [50, 51].map(count => {
      shifts = List.filled(count, `{"workers":1,"hours":8}`)
      delta.factory.put(day, "\{\"shifts\":[{shifts.join(",")}]}")
    })

    expect replies.map(reply => reply.status()) == [200, 400]
    expect replies[1].contains("can't have more than 50 shifts")
    expect delta.factory.put(day, one_shift(100_000)).status() == 200
    expect delta.factory.put(day, one_shift(100_001)).status() == 400
  })
}
