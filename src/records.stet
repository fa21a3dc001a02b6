// What a factory is audited on. It's only data, so that both the audit and src/terms.stet can start
// from it.
import time { Date }
import ./capacity { max_shifts, Efficiency, Inspection, Minutes, Shift }
import ./fabric { Batch }
import ./quotas { quota }

pub type GarmentMinutes = Minutes where 0 < it <= 10_000

pub data Entry { id: Text, batch: Batch }

pub data OrderRecords {
  id: Text,
  sewing_minutes: GarmentMinutes,
  deliveries: List<Entry>,
  shipments: List<Entry>,
}

// The version of a day's report that's being audited. That's the latest, except in the second audit
// that src/lowest_reports.stet runs. A day with no shifts was closed, and one that `is_corrected`
// has other versions.
pub data Staffing { shifts: List<Shift>, is_corrected: Bool = false }
  where shifts.size <= max_shifts

// All that's on record about one factory. Only its inspections have to be in order.
pub data Records {
  max_efficiency: Efficiency,
  staffing: Map<Date, Staffing>,
  orders: List<OrderRecords>,
  inspections: List<Inspection>,
}
  where orders.sum(order => i128(order.deliveries.size + order.shipments.size)) <= quota
    and every i in 1..inspections.size { inspections[i - 1].date < inspections[i].date }
