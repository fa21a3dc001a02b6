#!/usr/bin/env python3
"""Makes all the writes with an `idempotency-key` that one API key is allowed in a day.

It takes a few minutes, so the gate doesn't run it. From the project's top, run:

    stet build && python3 slow/keyed_writes.py
"""
import pathlib
import sys

sys.path.insert(0, str(pathlib.Path(__file__).resolve().parent.parent / "test"))

from harness import Client, issue_key, run, running_server
from shipments import SHIPMENT, add_factories, garments_of_first, import_shipments

ALLOWED = 1_000_000


def main():
    with running_server():
        brand, other_key = issue_key(role="brand"), issue_key(role="brand")
        orders = add_factories(brand, 21)
        first, *_ = import_shipments(brand, orders, ALLOWED)

    # The server was killed, so whatever it knows now was really on the disk.
    with running_server():
        correction = {**SHIPMENT, "garments": 400}
        refusal = Client(brand).call("PUT", first, correction, 429, retry_key="one too many")
        assert refusal["error"] == "too_many" and garments_of_first(brand, orders[0]) == 500

        # The limit refuses no other API key, no write without the header, and no retry.
        Client(other_key).call("PUT", first, correction, retry_key="correction")
        Client(brand).call("PUT", f"{orders[1]}/shipments/unkeyed", SHIPMENT)
        Client(brand).call("PUT", first, SHIPMENT, retry_key=first)
        assert garments_of_first(brand, orders[0]) == 400


if __name__ == "__main__":
    run(main)
