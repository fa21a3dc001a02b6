"""Imports shipments in bulk, for large_import.py and slow/keyed_writes.py. It isn't a test."""
from harness import Client, issue_key, send_all

SHIPMENT = {"date": "2020-01-06", "garments": 500}


def add_factories(brand, count):
    """Gives each an order, and returns the paths of those."""
    auditor = Client(issue_key(role="auditor"))
    orders = []
    for number in range(count):
        factory = f"/factories/f{number}"
        auditor.call("PUT", factory, {"name": "Delta", "max_efficiency_percent": 90})
        orders.append(f"{factory}/orders/PO-1")
        Client(brand).call("PUT", orders[-1], {"garment": "Shirt", "sewing_minutes": 20})
    return orders


def import_shipments(brand, orders, count):
    """Spreads them evenly over the orders, and returns their paths."""
    paths = [f"{orders[n % len(orders)]}/shipments/S-{n}" for n in range(count)]
    send_all(brand, [(path, SHIPMENT) for path in paths], is_keyed=True)
    return paths


def garments_of_first(brand, order):
    return Client(brand).call("GET", f"{order}/shipments?limit=1")["items"][0]["garments"]
