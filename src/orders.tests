import tasks
import server/scenarios
import ./scenes { batch, set_up, set_up_example, with_server }

with scenarios

const order = "/factories/delta/orders/PO-1"
const shirt = `{"garment":"Shirt","sewing_minutes":22.5}`

test "a record that's sent again is replaced, and one that was a mistake can be removed" {
  with_server(() => {
    brand = set_up("delta").brand
    expect brand.put(order, shirt).status() == 200
    expect brand.put("{order}/deliveries/1", batch("2027-02-01", 50)).status() == 200
    for garments in [30, 40] {
      expect brand.put("{order}/shipments/1", batch("2027-02-03", garments)).status() == 200
    }

    expect brand.get("/factories/delta/orders").body
      == `{"items":[{"id":"PO-1","garment":"Shirt","sewing_minutes":22.500}]}`
    expect brand.get("{order}/shipments").body
      == `{"items":[{"id":"1","date":"2027-02-03","garments":40}]}`

    statuses = simulate(
      only: [],
      () => tasks.map_index(2, _ => brand.delete("{order}/shipments/1").status()),
    )
    expect statuses.sorted() == [204, 404]
    expect brand.get("{order}/shipments").int_at("items.size") == 0
    expect brand.get("{order}/deliveries").int_at("items.0.garments") == 50
  })
}

test "only the brand records orders, and a factory can't read them" {
  with_server(() => {
    delta = set_up("delta")
    expect delta.brand.put(order, shirt).status() == 200
    for client in [delta.factory, delta.auditor] {
      expect client.put(order, shirt).status() == 403
      expect client.put("{order}/deliveries/1", batch("2027-02-01", 1)).status() == 403
      expect client.delete("{order}/shipments/1").status() == 403
    }

    for path in ["/factories/delta/orders", "{order}/shipments"] {
      expect delta.factory.get(path).status() == 403 and delta.auditor.get(path).status() == 200
    }
  })
}

test "a record needs its factory and its order, and values that could be true" {
  with_server(() => {
    brand = set_up("delta").brand
    expect brand.put("/factories/lotus/orders/PO-1", shirt).status() == 404
    expect brand.put("{order}/shipments/1", batch("2027-02-01", 1)).status() == 404
    expect brand.put(order, shirt.replace("22.5", "0")).status() == 400
    expect brand.put(order, shirt).status() == 200
    expect brand.put("{order}/returns/1", batch("2027-02-01", 1)).status() == 404
    for body in [batch("2027-02-01", 0), batch("1999-12-31", 1), batch("2027-03-02", 1)] {
      expect brand.put("{order}/shipments/1", body).status() == 400
    }
  })
}

test "an id has up to 64 letters, digits, hyphens or underscores, and its case matters" {
  with_server(() => {
    (brand, orders) = (set_up_example().brand, "/factories/delta/orders")
    longest = "a".repeat(64)
    for (id, status) in [("po-1", 200), (longest, 200), ("{longest}a", 404), ("PO.1", 404)] {
      expect brand.put("{orders}/{id}", shirt).status() == status
    }

    listed = brand.get(orders)
    expect List.filled_by(listed.int_at("items.size"), at => listed.text_at("items.{at}.id"))
      == ["PO-1", longest, "po-1"]
  })
}

test "neither an order nor its factory can be removed" {
  with_server(() => {
    delta = set_up_example()
    expect delta.brand.delete(order).status() == 405
    expect delta.auditor.delete(delta.path).status() == 405
  })
}

test "an order and a shipment are taken up to their limits, and no further" {
  with_server(() => {
    brand = set_up_example().brand
    for (minutes, status) in [("0.001", 200), ("10000", 200), ("0.0001", 400), ("10000.001", 400)] {
      expect brand.put(order, shirt.replace("22.5", minutes)).status() == status
    }

    for (name, status) in [("é".repeat(200), 200), ("é".repeat(201), 400), (" ", 400)] {
      expect brand.put(order, shirt.replace("Shirt", name)).status() == status
    }

    for (garments, status) in [(10_000_000, 200), (10_000_001, 400)] {
      expect brand.put("{order}/shipments/S-1", batch("2027-01-05", garments)).status() == status
    }
  })
}
