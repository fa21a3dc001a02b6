// Short ways to write a factory's records in a test. A day is a day of January 2027.
import time { Date }
import ./capacity { Shift }
import ./fabric { Batch }
import ./records { Entry, GarmentMinutes, OrderRecords, Records, Staffing }

pub fn january(day: Int) -> Date { Date { year: 2027, month: 1, day } }

// Each pair is a day and a number of garments.
pub fn order(
  id: Str,
  sewing_minutes: GarmentMinutes,
  deliveries: [(Int, Int)],
  shipments: [(Int, Int)],
) -> OrderRecords {
  OrderRecords {
    id,
    sewing_minutes,
    deliveries: entries("D", deliveries),
    shipments: entries("S", shipments),
  }
}

fn entries(prefix: Str, batches: [(Int, Int)]) -> List<Entry> {
  List.filled_by(batches.size, at => {
    (day, garments) = batches[at]
    Entry { id: "{prefix}{at + 1}", batch: Batch { date: january(day), garments } }
  })
}

// Each pair in `reports` is a day, and how many people worked for one hour on it.
pub fn records_with(reports: [(Int, Int)], take orders: List<OrderRecords>) -> Records {
  staffing = Map.of(reports, ((day, workers)) => {
    (january(day), Staffing { shifts: [Shift { workers, hours: 1 }] })
  })

  Records { max_efficiency: 100, staffing, orders, inspections: [] }
}
