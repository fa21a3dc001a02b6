#!/usr/bin/env python3
"""Starts the built server on data from before the history was kept.

saved/before_history.tar.gz has the data folder that commit ce1027d's server wrote for README.md's
example, the audit that it gave, and the tokens of the example's keys, which work nowhere else.
"""
import json
import pathlib
import tarfile

from run import ADMIN_TOKEN, FACTORY, Client, running_server

AUDIT = f"{FACTORY}/audit?to=2027-01-06"


def main():
    with tarfile.open(pathlib.Path(__file__).parent / "saved/before_history.tar.gz") as saved:
        saved.extractall()
    tokens = json.loads(pathlib.Path("tokens.json").read_text())
    old_audit = json.loads(pathlib.Path("audit.json").read_text())

    with running_server():
        auditor, brand = Client(tokens["auditor"]), Client(tokens["brand"])
        uncorrected = {"corrected_orders": [], "efficiency_corrected": False}
        assert old_audit["shortfall_minutes"] == 1360
        flags = [{**flag, "unreported_days": []} for flag in old_audit["flags"]]
        uninspected = {
            "flags": flags,
            "inspections": [],
            "overstated_days": [],
            "inspections_corrected": False,
        }
        assert auditor.call("GET", AUDIT) == {**old_audit, **uncorrected, **uninspected}
        assert auditor.call("GET", f"{FACTORY}/history") == {"items": []}
        reports = Client(tokens["factory"]).call("GET", f"{FACTORY}/staffing")["items"]
        assert [report["sent_by"] for report in reports] == [None, None]
        keys = Client(ADMIN_TOKEN).call("GET", "/keys")["items"]
        assert [key["issued_by"] for key in keys] == [None, None, None]

        # The first of these repeats the order as it stands.
        for minutes in [20, 17]:
            shirt = {"garment": "Shirt", "sewing_minutes": minutes}
            brand.call("PUT", f"{FACTORY}/orders/PO-1", shirt)

    with running_server():
        auditor = Client(tokens["auditor"])
        [entry] = auditor.call("GET", f"{FACTORY}/history")["items"]
        assert entry["before"] == {"garment": "Shirt", "sewing_minutes": 20}
        assert entry["sent_by"] == {"id": keys[1]["id"], "label": "Sourcing", "issued_by": None}
        assert auditor.call("GET", AUDIT)["corrected_orders"] == ["PO-1"]


if __name__ == "__main__":
    main()
