// The dates on which a factory has records.
import time { Date }
import ./records { Records }
import ./terms

// Every date from the first report, delivery or shipment through the last.
pub fn dates_of(records: Records) -> List<Date> {
  claim every day, date in result { time.epoch_day(date) == time.epoch_day(result[0]) + day }
  claim every date, _ in records.staffing { result.has(date) }
  claim every order in records.orders {
    (every entry in order.deliveries { result.has(entry.batch.date) })
      and every entry in order.shipments { result.has(entry.batch.date) }
  }

  dates = records.staffing.keys() + batch_dates(records)
  (some(first), some(last)) = (dates.min(), dates.max()) else return []
  first.through(last)
}

// The date of each delivery and each shipment.
pub fn batch_dates(records: Records) -> List<Date> {
  claim every date: Date { result.has(date) == terms.has_batch_on(records, date) }

  entries = records.orders.flat_map(order => order.deliveries + order.shipments)
  entries.map(entry => entry.batch.date)
}
