#!/usr/bin/env python3
"""Starts the built server on data that earlier releases wrote.

Each archive in saved/ has the data folder that a server wrote for README.md's example, replies that
it gave, and the tokens of the example's keys, which work nowhere else. before_history.tar.gz is
from commit ce1027d, and before_inspections.tar.gz from e599621.
"""
import json
import pathlib
import shutil
import tarfile

from harness import ADMIN_TOKEN, PROJECT, Client, run, running_server

FACTORY = "/factories/delta"
AUDIT = f"{FACTORY}/audit?to=2027-01-06"
SAVED = PROJECT / "test" / "saved"


def unpack(name):
    """Returns each of the archive's JSON files, and leaves its data folder in place."""
    with tarfile.open(SAVED / f"{name}.tar.gz") as saved:
        saved.extractall()
        files = [pathlib.Path(file) for file in saved.getnames() if file.endswith(".json")]
    return {file.stem: json.loads(file.read_text()) for file in files}


def uninspected(old_audit):
    flags = [{**flag, "unreported_days": []} for flag in old_audit["flags"]]
    new_fields = {
        "inspections": [],
        "overstated_days": [],
        "corrected_days_outside": [],
        "inspections_corrected": False,
    }
    return {**old_audit, **new_fields, "flags": flags}


def check_before_history():
    old = unpack("before_history")
    tokens, old_audit = old["tokens"], old["audit"]

    with running_server():
        auditor, brand = Client(tokens["auditor"]), Client(tokens["brand"])
        uncorrected = {"corrected_orders": [], "efficiency_corrected": False}
        assert old_audit["shortfall_minutes"] == 1360
        assert auditor.call("GET", AUDIT) == {**uninspected(old_audit), **uncorrected}
        assert auditor.call("GET", f"{FACTORY}/history") == {"items": []}
        reports = Client(tokens["factory"]).call("GET", f"{FACTORY}/staffing")["items"]
        assert [report["sent_by"] for report in reports] == [None, None]
        keys = Client(ADMIN_TOKEN).call("GET", "/keys")["items"]
        assert [key["issued_by"] for key in keys] == [None, None, None]

        # The first of these repeats the order as it stands.
        for minutes in [20, 17]:
            shirt = {"garment": "Shirt", "sewing_minutes": minutes}
            brand.call("PUT", f"{FACTORY}/orders/PO-1", shirt)

    with running_server():
        auditor = Client(tokens["auditor"])
        [entry] = auditor.call("GET", f"{FACTORY}/history")["items"]
        assert entry["before"] == {"garment": "Shirt", "sewing_minutes": 20}
        assert entry["sent_by"] == {"id": keys[1]["id"], "label": "Sourcing", "issued_by": None}
        assert auditor.call("GET", AUDIT)["corrected_orders"] == ["PO-1"]


def check_before_inspections():
    old = unpack("before_inspections")

    with running_server():
        auditor = Client(old["tokens"]["auditor"])
        assert old["audit"]["shortfall_minutes"] == 1360 and len(old["history"]["items"]) == 4
        assert auditor.call("GET", AUDIT) == uninspected(old["audit"])
        assert auditor.call("GET", f"{FACTORY}/history") == old["history"]
        days = [{**day, "limit_minutes": None} for day in old["timetable"]["days"]]
        assert auditor.call("GET", f"{FACTORY}/timetable") == {"days": days}

        floor = {"workstations": 10, "brand_workstations": 5, "hours": 8}
        auditor.call("PUT", f"{FACTORY}/inspections/2027-01-01", floor)

    with running_server():
        auditor = Client(old["tokens"]["auditor"])
        *entries, latest = auditor.call("GET", f"{FACTORY}/history")["items"]
        assert entries == old["history"]["items"] and latest["after"] == floor
        assert auditor.call("GET", AUDIT)["shortfall_minutes"] == 5680


def main():
    check_before_history()
    shutil.rmtree("data")
    check_before_inspections()


if __name__ == "__main__":
    run(main)
