import tasks
import server/scenarios { kill, start }
import ./scenes { admin, floor_of, set_up_example, with_server, Parties }

with scenarios

const inspections = "/factories/delta/inspections"

test "inspections are listed in date order, and outlast a crash" {
  with_server(() => {
    delta = set_up_example()
    later = `{"date":"2027-01-05","workstations":10,"brand_workstations":10,"hours":6.00}`
    earlier = `{"date":"2027-01-01","workstations":10,"brand_workstations":5,"hours":8.00}`
    expect delta.auditor.put("{inspections}/2027-01-05", floor_of(10, 10, "6")).body == later
    expect delta.auditor.put("{inspections}/2027-01-01", floor_of(10, 5, "8")).body == earlier
    kill()
    start([])

    expect delta.auditor.get(inspections).json_at("items") == "[{earlier},{later}]"
    cursor = delta.auditor.get("{inspections}?limit=1").text_at("next")
    expect delta.auditor.get("{inspections}?cursor={cursor}").json_at("items") == "[{later}]"

    expect delta.auditor.delete("{inspections}/2027-01-05").status() == 204
    expect delta.auditor.get(inspections).json_at("items") == "[{earlier}]"
  })
}

test "only an auditor's inspection of a floor that could exist is taken" {
  with_server(() => {
    (delta, path) = (set_up_example(), "{inspections}/2027-01-01")
    floor = floor_of(10, 10, "8")
    for client in [delta.brand, delta.factory, admin()] {
      replies = [client.put(path, floor), client.delete(path), client.get(inspections)]
      expect replies.all(reply => reply.status() == 403)
    }

    for body in [
      floor_of(10, 11, "8"),
      floor_of(10, 0, "8"),
      floor_of(100_001, 10, "8"),
      floor_of(10, 10, "0"),
      floor_of(10, 10, "24.01"),
      floor_of(10, 10, "8.125"),
      floor.replace(`,"hours":8`, ""),
      floor.replace(`"workstations":10,`, ""),
      floor.replace(`"brand_workstations":10,`, ""),
    ] {
      expect delta.auditor.put(path, body).status() == 400
    }

    for (date, status) in [("2027-03-02", 400), ("1999-12-31", 404), ("2027-02-30", 404)] {
      refused = delta.auditor.put("{inspections}/{date}", floor)
      report = delta.factory.put("/factories/delta/staffing/{date}", `{"shifts":[]}`)
      expect refused.status() == status and refused.body == report.body
    }

    expect delta.auditor.delete(path).status() == 404
    expect delta.auditor.put("/factories/lotus/inspections/2027-01-01", floor).status() == 404
    expect delta.entry_count() == 4

    for body in [floor_of(1, 1, "0.01"), floor_of(100_000, 100_000, "24")] {
      expect delta.auditor.put(path, body).status() == 200
    }
  })
}

test "adding, changing or removing an inspection makes an entry, and repeating one doesn't" {
  with_server(() => {
    (delta, path) = (set_up_example(), "{inspections}/2027-01-05")
    for hours in ["8", "8.00", "6"] {
      expect delta.auditor.put(path, floor_of(10, 10, hours)).status() == 200
    }

    expect delta.auditor.delete(path).status() == 204 and delta.entry_count() == 7
    entries = delta.history()
    floors: List<Text> = ["null", floor_of(10, 10, "8.00"), floor_of(10, 10, "6.00"), "null"]
    for at in 0..3 {
      entry = "items.{at + 4}"
      expect entries.text_at("{entry}.kind") == "inspection"
      expect entries.text_at("{entry}.date") == "2027-01-05"
      expect entries.json_at("{entry}.before") == floors[at]
      expect entries.json_at("{entry}.after") == floors[at + 1]
      expect entries.text_at("{entry}.sent_by.label") == "Ann"
    }
  })
}

test "inspections that are sent at the same time each start where the last one ended" {
  with_server(() => {
    delta = set_up_example()
    statuses = simulate(only: [], () => tasks.map_index(3, step => {
      delta.auditor.put("{inspections}/2027-01-01", floor_of(10, step + 1, "8")).status()
    }))

    entries = delta.history()
    expect statuses == [200, 200, 200] and entries.int_at("items.size") == 7
    for at in 5..7 {
      expect entries.json_at("items.{at}.before") == entries.json_at("items.{at - 1}.after")
    }

    expect entries.int_at("items.6.after.brand_workstations")
      == delta.auditor.get(inspections).int_at("items.0.brand_workstations")
  })
}
