import json
import random
import time { Date }
import server/scenarios { Reply, kill, start }
import ./capacity { Shift }
import ./dates { Span }
import ./model
import ./records { Records, Staffing }
import ./samples { january }
import ./scenes { admin, batch, dates_query, floor_of, one_shift, set_up, with_server, Parties }

with scenarios

const factory = "/factories/delta"

// 10,000 minutes of work, and 9,600 declared over February 1 and 2.
fn set_up_overbooked() -> Parties {
  delta = set_up("delta")
  replies = [
    delta.brand.put("{factory}/orders/PO-1", `{"garment":"Shirt","sewing_minutes":20}`),
    delta.brand.put("{factory}/orders/PO-1/shipments/S-1", batch("2027-02-02", 500)),
    delta.brand.put("{factory}/orders/PO-1/deliveries/D-1", batch("2027-02-01", 500)),
    delta.factory.put("{factory}/staffing/2027-02-01", one_shift(10)),
    delta.factory.put("{factory}/staffing/2027-02-02", one_shift(10)),
  ]

  expect replies.all(reply => reply.status() == 200)
  delta
}

test "an auditor gets the flags, even after a crash, and nobody else does" {
  with_server(() => {
    delta = set_up_overbooked()
    kill()
    start([])

    expected = """
      \{"from":"2027-02-01","to":"2027-02-03","max_efficiency_percent":100,
      "shortfall_minutes":400.000,
      "flags":[\{"from":"2027-02-01","to":"2027-02-02",
      "required_minutes":10000.000,"available_minutes":9600.000,"shortfall_minutes":400.000,
      "unreported_days":[],
      "orders":[\{"order":"PO-1","shipments":["S-1"],"garments":500,"required_minutes":10000.000}]}],
      "missing_evidence":\{"unreported_days":["2027-02-03"],
      "unverified_periods":[],"shipped_without_fabric":[]},
      "inspections":[],"overstated_days":[],
      "corrected_days":[],"corrected_days_outside":[],"corrected_orders":[],
      "efficiency_corrected":false,"inspections_corrected":false}
      """
    expect delta.auditor.get("{factory}/audit?to=2027-02-03").body == expected.replace("\n", "")
    for client in [delta.factory, delta.brand, admin()] {
      expect client.get("{factory}/audit").status() == 403
    }
  })
}

test "a correction that clears a flag is pointed out" {
  with_server(() => {
    delta = set_up_overbooked()
    expect delta.factory.put("{factory}/staffing/2027-02-02", one_shift(11)).status() == 200
    found = delta.audit()
    expect found.json_at("flags") == "[]" and found.json_at("corrected_days") == `["2027-02-02"]`
  })
}

test "one factory's hours don't count for another" {
  with_server(() => {
    (delta, other) = (set_up_overbooked(), set_up("delta2"))
    expect other.factory.put("/factories/delta2/staffing/2027-02-02", one_shift(99)).status() == 200
    expect delta.audit().int_at("flags.size") == 1
    expect other.audit().int_at("flags.size") == 0
  })
}

test "a factory that has stopped reporting has missing days through today" {
  with_server(() => {
    found = set_up_overbooked().audit()
    expect found.int_at("missing_evidence.unreported_days.size") == 27
    expect found.text_at("missing_evidence.unreported_days.26") == "2027-03-01"
  })
}

test "only an auditor sees how the work was fitted" {
  with_server(() => {
    delta = set_up_overbooked()
    days = delta.auditor.get("{factory}/timetable?from=2027-02-02")
    expect days.int_at("days.size") == 1
    expect days.json_at("days.0.work") == `[{"order":"PO-1","shipment":"S-1","minutes":4800.000}]`
    for client in [delta.factory, delta.brand] {
      expect client.get("{factory}/timetable").status() == 403
    }
  })
}

fn report_of(shifts: [Shift]) -> Text {
  items = shifts.map(it => "\{\"workers\":{it.workers},\"hours\":{it.hours}}")
  "\{\"shifts\":[{items.join(",")}]}"
}

// Posts the records, and mistakes in them that it then corrects or removes.
fn post_with_mistakes(id: Str, records: Records, edit rng: random.Rng) -> Parties {
  (parties, path) = (set_up(id), "/factories/{id}")
  details = json.object().put("name", id).put("max_efficiency_percent", records.max_efficiency)
  var replies: List<Reply> = [parties.auditor.put(path, details.finish())]
  for date, staffing in records.staffing {
    // As text, version 10 would come before version 9.
    mistakes = if staffing.is_corrected { [1, 9][rng.below(2)] } else { 0 }
    for mistake in 0..mistakes {
      replies.push(parties.factory.put("{path}/staffing/{date}", one_shift(50 + mistake)))
    }

    replies.push(parties.factory.put("{path}/staffing/{date}", report_of(staffing.shifts)))
  }

  for order in records.orders {
    its_path = "{path}/orders/{order.id}"
    for minutes in [order.sewing_minutes + 1, order.sewing_minutes] {
      shirt = json.object().put("garment", "Shirt").put("sewing_minutes", minutes)
      replies.push(parties.brand.put(its_path, shirt.finish()))
    }

    for (kind, entries) in [("deliveries", order.deliveries), ("shipments", order.shipments)] {
      mistaken = "{its_path}/{kind}/10"
      replies.push(parties.brand.put(mistaken, batch("2027-01-05", 99)))
      if not entries.any(entry => entry.id == "10") {
        expect parties.brand.delete(mistaken).status() == 204
      }

      for entry in entries {
        body = batch("{entry.batch.date}", entry.batch.garments)
        replies.push(parties.brand.put("{its_path}/{kind}/{entry.id}", body))
      }
    }
  }

  mistaken_floor = "{path}/inspections/2027-01-05"
  replies.push(parties.auditor.put(mistaken_floor, floor_of(99, 99, "24")))
  if not records.inspections.any(it => it.date == january(5)) {
    expect parties.auditor.delete(mistaken_floor).status() == 204
  }

  for it in records.inspections.reversed() {
    replies.push(parties.auditor.put("{path}/inspections/{it.date}", json.encode(it.floor.value)))
  }

  expect replies.all(reply => reply.status() == 200)
  parties
}

// The order of one day's deliveries decides how a timetable splits a shipment's minutes into lines.
fn as_stored(take records: Records) -> Records {
  var stored = records
  for edit order in stored.orders { order.deliveries.sort_by(entry => entry.id[..]) }

  stored
}

test "the server audits each factory's latest records as the plain model does" (seed: u64) {
  set_time_limit(2m)
  with_server(() => {
    var rng = random.new(seed)

    // One id begins with the other, and both factories use the same ids for their orders.
    factories = [("delta", model.any_factory(edit rng)), ("delta2", model.any_factory(edit rng))]
    parties = factories.map(((id, records)) => post_with_mistakes(id, records, edit rng))
    for at, (id, records) in factories {
      auditor = parties[at].auditor
      for span in [
        Span { from: january(1), to: january(model.last_day) },
        model.any_span(edit rng),
      ] {
        reply = parties[at].audit(span.from, span.to)
        expect json.decode<Audit>(reply.body) == model.expected_audit(records, span)

        days = parties[at].timetable(span.from, span.to)
        expect json.decode<Timetable>(days.body) == timetable.draw_up(as_stored(records), span)

        owed = "/factories/{id}/missing-reports{dates_query(span.from, span.to)}"
        expect json.decode<MissingReports>(auditor.get(owed).body)
          == model.expected_missing_reports(records, span)
        expect json.decode<MissingReports>(parties[at].factory.get(owed).body)
          == model.expected_missing_reports(Records { ..records, inspections: [] }, span)
      }
    }
  })
}

// Whether a flag or an unverified period has gone, or has lost any of its days or minutes.
fn has_eased(before: Audit, after: Audit) -> Bool {
  keeps_flags = before.flags.all(was => after.flags.any(now => {
    now.from <= was.from and was.to <= now.to and was.shortfall_minutes <= now.shortfall_minutes
  }))

  periods = after.missing_evidence.unverified_periods
  keeps_periods = before.missing_evidence.unverified_periods.all(was => periods.any(now => {
    now.from <= was.from and was.to <= now.to and was.unexplained_minutes <= now.unexplained_minutes
  }))

  not (keeps_flags and keeps_periods)
}

test "a correction that eases what an audit shows is named in that audit" (seed: u64) {
  set_time_limit(2m)
  with_server(() => {
    var rng = random.new(seed)
    records = model.any_factory(edit rng)
    delta = post_with_mistakes("delta", records, edit rng)
    spans = List.filled_by(model.last_day, at => Span {
      from: january(at + 1),
      to: january(at + 1),
    }) + [model.any_span(edit rng)]

    var before = spans.map(span => delta.audit(span.from, span.to))
    for _ in 0..3 {
      date = rng.choice(records.staffing.keys()) else return
      delta.report(date, report_of(model.any_shifts(edit rng)))

      after = spans.map(span => delta.audit(span.from, span.to))
      for at, span in spans {
        if has_eased(json.decode<Audit>(before[at].body), json.decode<Audit>(after[at].body)) {
          field = if span.has(date) { "corrected_days" } else { "corrected_days_outside" }
          expect json.decode<List<Date>>(after[at].json_at(field)).has(date)
        }
      }

      before = after
    }
  })
}

test "the corrected days outside an audit are those of the plain model" (seed: u64) {
  set_time_limit(2m)
  with_server(() => {
    var rng = random.new(seed)
    var records = model.any_factory(edit rng)
    for _, edit report in records.staffing { report.is_corrected = false }

    delta = post_with_mistakes("delta", records, edit rng)
    var versions = Map.of(records.staffing.keys(), date => (date, [records.staffing[date]].list()))
    for _ in 0..rng.below(16) {
      date = rng.choice(records.staffing.keys()) else break
      report = Staffing { shifts: model.any_shifts(edit rng), is_corrected: true }
      if report.shifts == records.staffing[date].shifts { continue }
      delta.report(date, report_of(report.shifts))
      records.staffing[date] = report
      versions[date].push(report)
    }

    for _ in 0..4 {
      span = model.any_span(edit rng)
      found = delta.audit(span.from, span.to)
      expect json.decode<Audit>(found.body) == model.expected_audit(records, span)
      expect found.json_at("corrected_days_outside")
        == json.encode(model.expected_days_outside(records, versions, span))
    }
  })
}

test "an audit with no dates shows every finding, however early the reports begin" (seed: u64) {
  set_time_limit(2m)
  with_server(() => {
    var rng = random.new(seed)
    var records = model.any_factory(edit rng)
    for _ in 0..3 {
      early = january(1).plus_days(-80 - rng.below(12)) else panic("that's in 2026")
      records.staffing[early] = Staffing { shifts: model.any_shifts(edit rng) }
    }

    reply = post_with_mistakes("delta", records, edit rng).audit()
    found = json.decode<Audit>(reply.body)
    whole = model.expected_audit(records, Span { from: january(1), to: january(model.last_day) })
    expect found.flags == whole.flags
    expect found.missing_evidence.unverified_periods == whole.missing_evidence.unverified_periods
    expect found.missing_evidence.shipped_without_fabric
      == whole.missing_evidence.shipped_without_fabric
    expect found.from == model.expected_start(records)
  })
}
