// What a factory is audited on. It's only data, so that both the audit and src/terms.stet can start
// from it.
import time { Date }
import ./capacity { max_shifts, Efficiency, Inspection, Minutes, Shift }
import ./fabric { Batch }
import ./quotas { quota }

pub type GarmentMinutes = Minutes where 0 < it <= 10_000

pub data Entry { id: Text, batch: Batch }

pub data OrderRecords {
  id: Text,
  sewing_minutes: GarmentMinutes,
  deliveries: List<Entry>,
  shipments: List<Entry>,
}

// The latest report for a day. A day that's reported with no shifts was closed.
pub data Staffing { shifts: List<Shift>, is_corrected: Bool = false }
  where shifts.size <= max_shifts

// All that's on record about one factory. Only its inspections have to be in order.
pub data Records {
  max_efficiency: Efficiency,
  staffing: Map<Date, Staffing>,
  orders: List<OrderRecords>,
  inspections: List<Inspection>,
}
  where orders.sum(order => i128(order.deliveries.size + order.shipments.size)) <= quota
    and every i in 1..inspections.size { inspections[i - 1].date < inspections[i].date }
