#!/usr/bin/env python3
"""Imports shipments with one API key, each with an `idempotency-key` of its own."""
from harness import Client, issue_key, run, running_server
from shipments import SHIPMENT, add_factories, garments_of_first, import_shipments


def main():
    with running_server():
        brand = issue_key(role="brand")
        orders = add_factories(brand, 4)
        first, *_ = import_shipments(brand, orders, 100_100)

        # The room wasn't made by forgetting the oldest keys.
        Client(brand).call("PUT", first, {**SHIPMENT, "garments": 400}, retry_key="correction")
        assert Client(brand).call("PUT", first, SHIPMENT, retry_key=first)["garments"] == 500
        assert garments_of_first(brand, orders[0]) == 400


if __name__ == "__main__":
    run(main)
