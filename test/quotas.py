#!/usr/bin/env python3
"""Tries the built server with real sockets and files, on factories whose quotas are full."""
import datetime
import time

from harness import Client, issue_key, run, running_server, send_all

FACTORY = "/factories/delta"
SHORT_OF_FABRIC = "/factories/short"
QUOTA = 50_000
FEW_DELIVERIES = 10_000
DAYS = 9_000
MOST_GARMENTS = 10_000_000
MOST_MINUTES = 10_000
LARGEST_REPORT = {"shifts": [{"workers": 100_000, "hours": 24}] * 50}
LARGEST_FLOOR = {"workstations": 100_000, "brand_workstations": 100_000, "hours": 24}


def date(day):
    return str(datetime.date(2000, 1, 1) + datetime.timedelta(day))


def order(number):
    return f"{FACTORY}/orders/{number:064}"


def fill_factory(brand):
    """Flags every day by itself and corrects every batch, which makes the largest audit."""
    coat = {"garment": "Coat", "sewing_minutes": MOST_MINUTES}
    send_all(brand, [(order(number), coat) for number in range(QUOTA)])
    batches = [
        (f"{order(n)}/{kind}/{n:064}", {"date": date(n % DAYS), "garments": MOST_GARMENTS})
        for n in range(QUOTA // 2)
        for kind in ["deliveries", "shipments"]
    ]
    send_all(brand, [(path, {**body, "garments": 1}) for path, body in batches])
    send_all(brand, batches)
    Client(brand).call("PUT", order(QUOTA), coat, 409)
    Client(brand).call("PUT", f"{order(0)}/shipments/extra", {"date": date(0), "garments": 1}, 409)


def report_while_inspected(auditor, factory):
    """Audits the factory with every day inspected, before its reports and after them.

    The inspections are then removed. By now the brand's changes are spent, which mustn't matter.
    """
    dates = [date(day) for day in range(DAYS)]
    paths = [f"{FACTORY}/inspections/{day}" for day in dates]
    send_all(auditor, [(path, LARGEST_FLOOR) for path in paths])
    assert len(timed_get(auditor, f"{FACTORY}/inspections?limit=500")["items"]) == 500
    shortfall = QUOTA // 2 * MOST_GARMENTS * MOST_MINUTES - DAYS * 100_000 * 24 * 60 * 3

    # Each day is both a flag and an unverified period.
    audit = timed_get(auditor, f"{FACTORY}/audit")
    assert [flag["unreported_days"] for flag in audit["flags"]] == [[day] for day in dates]
    assert len(audit["missing_evidence"]["unverified_periods"]) == DAYS
    assert len(audit["inspections"]) == DAYS and audit["shortfall_minutes"] == shortfall

    owed = timed_get(factory, f"{FACTORY}/missing-reports")["days"]
    assert [day["date"] for day in owed] == audit["missing_evidence"]["unreported_days"]
    assert [day["date"] for day in owed if day["urgent"]] == dates

    send_all(factory, [(f"{FACTORY}/staffing/{day}", LARGEST_REPORT) for day in dates])
    audit = timed_get(auditor, f"{FACTORY}/audit")
    assert audit["overstated_days"] == dates and audit["shortfall_minutes"] == shortfall
    assert len(timed_get(auditor, f"{FACTORY}/timetable")["days"]) == DAYS

    send_all(auditor, [(path, None) for path in paths], "DELETE", 204)


def correct_first_day(auditor, factory):
    """Closes the day and opens it again. An audit of the later days then has to run twice."""
    for report in [{"shifts": []}, LARGEST_REPORT]:
        Client(factory).call("PUT", f"{FACTORY}/staffing/{date(0)}", report)

    # Each flag is one day long, so none reaches the day that's left out.
    audit = timed_get(auditor, f"{FACTORY}/audit?from={date(1)}")
    assert len(audit["flags"]) == DAYS - 1 and audit["corrected_days_outside"] == []


def check_changes_are_spent(auditor, brand):
    """The brand can't change or remove a record, but can repeat one. An auditor can go on."""
    coat = {"garment": "Coat", "sewing_minutes": MOST_MINUTES}
    Client(brand).call("PUT", order(0), {**coat, "garment": "Cape"}, 409)
    Client(brand).call("DELETE", f"{order(0)}/shipments/{0:064}", status=409)
    Client(brand).call("PUT", order(0), coat)
    Client(auditor).call("PUT", FACTORY, {"name": "Renamed", "max_efficiency_percent": 300})


def fill_one_order(brand):
    """Spends a whole quota on one order, with fabric for a quarter of what it ships.

    Returns the date and the id of each shipment.
    """
    path = f"{SHORT_OF_FABRIC}/orders/{0:064}"
    Client(brand).call("PUT", path, {"garment": "Coat", "sewing_minutes": MOST_MINUTES})
    deliveries = [(date(0), f"{n:064}") for n in range(FEW_DELIVERIES)]
    shipments = [(date(n % DAYS), f"{n:064}") for n in range(QUOTA - FEW_DELIVERIES)]
    batches = [
        (f"{path}/{kind}/{name}", {"date": day, "garments": MOST_GARMENTS})
        for kind, entries in [("deliveries", deliveries), ("shipments", shipments)]
        for day, name in entries
    ]
    send_all(brand, batches)
    return shipments


def timed_get(token, path):
    started = time.monotonic()
    reply = Client(token).call("GET", path)
    print(f"{path}: {time.monotonic() - started:.2f} s")
    return reply


def main():
    with running_server():
        auditor = issue_key(role="auditor")
        brand = issue_key(role="brand")
        for path in [FACTORY, SHORT_OF_FABRIC]:
            Client(auditor).call("PUT", path, {"name": "Delta", "max_efficiency_percent": 300})
        fill_factory(brand)
        factory = issue_key(role="factory", factory="delta")
        report_while_inspected(auditor, factory)
        correct_first_day(auditor, factory)
        shipments = sorted(fill_one_order(brand))

    # The server was killed, so whatever it knows now was really on the disk.
    with running_server() as server:
        check_changes_are_spent(auditor, brand)
        audit = timed_get(auditor, f"{FACTORY}/audit")
        required = QUOTA // 2 * MOST_GARMENTS * MOST_MINUTES
        available = DAYS * 50 * 100_000 * 24 * 60 * 3
        assert len(audit["flags"]) == DAYS
        assert audit["shortfall_minutes"] == required - available
        assert audit["corrected_orders"] == [f"{n:064}" for n in range(QUOTA // 2)]
        assert len(timed_get(auditor, f"{FACTORY}/history?limit=500")["items"]) == 500
        assert len(timed_get(auditor, f"{FACTORY}/timetable")["days"]) == DAYS
        assert len(timed_get(auditor, f"{FACTORY}/staffing?limit=500")["items"]) == 500

        # An audit of the order's last day still lists all of its earliest shipments.
        recent = timed_get(auditor, f"{SHORT_OF_FABRIC}/audit?from={date(DAYS - 1)}")
        listed = recent["missing_evidence"]["shipped_without_fabric"]
        assert [(it["departed"], it["shipment"]) for it in listed] == shipments[:-FEW_DELIVERIES]
        assert all(it["garments"] == MOST_GARMENTS for it in listed)
        days = timed_get(auditor, f"{SHORT_OF_FABRIC}/timetable")["days"]
        fitted = {work["shipment"] for day in days for work in day["work"]}
        assert fitted == {name for _, name in shipments[-FEW_DELIVERIES:]}

        server.terminate()
        assert server.wait(30) == 0


if __name__ == "__main__":
    run(main)
