// Lays a factory's records out on a calendar, as the jobs and days that a schedule is made from.
import time { Date }
import ./capacity { Efficiency, Minutes, Shift }
import ./fabric { Batch }
import ./schedule { Capacity, Job }

pub type GarmentMinutes = Minutes where 0 < it <= 10_000

pub data Entry { id: Text, batch: Batch }

pub data OrderRecords {
  id: Text,
  sewing_minutes: GarmentMinutes,
  deliveries: List<Entry>,
  shipments: List<Entry>,
}

// The latest report for a day. A day that's reported with no shifts was closed.
pub data Staffing { shifts: List<Shift>, is_corrected: Bool = false }

// All that's on record about one factory, in any order.
pub data Records {
  max_efficiency: Efficiency,
  staffing: Map<Date, Staffing>,
  orders: List<OrderRecords>,
}

// Some or all of the garments in a shipment.
pub data Part { order: Text, shipment: Text, departed: Date, garments: Int }

// Garments with no fabric on record, so nobody can say when their work began. Any of the order's
// later shipments may be the one that showed the gap, so it lasts through the order's last.
pub data Gap { part: Part, through: Date }

// `days` has the capacity of each of `dates`, and `jobs` has the work of each of `parts`.
pub data Workload {
  dates: List<Date>,
  days: List<Capacity>,
  parts: List<Part> = [],
  jobs: List<Job> = [],
  untraced: List<Gap> = [],
}

pub fn Records.workload(self) -> Workload {
  claim result.days.size == result.dates.size
  claim every day, date in result.dates {
    (result.days[day] is :unreported) == (not @staffing.has(date))
  }

  dates = @calendar()
  var workload = Workload { dates, days: dates.map(date => @capacity_on(date)) }
  for order in @orders { workload.add_order(order) }

  workload
}

// Every date from the first record through the last.
pub fn Records.calendar(self) -> List<Date> {
  entries = @orders.flat_map(order => order.deliveries + order.shipments)
  dates = @staffing.keys() + entries.map(entry => entry.batch.date)
  (some(first), some(last)) = (dates.min(), dates.max()) else return []
  first.through(last)
}

fn Records.capacity_on(self, date: Date) -> Capacity {
  staffing = @staffing.get(date) else return :unreported
  :reported(capacity.available_minutes(staffing.shifts, @max_efficiency).units)
}

fn Workload.add_order(edit self, order: OrderRecords) {
  deliveries = order.deliveries.sorted_by(entry => entry.batch.date).map(entry => entry.batch)
  shipments = order.shipments.sorted_by(entry => (entry.batch.date, entry.id[..]))
  traced = fabric.trace_garments(deliveries, shipments.map(entry => entry.batch))
  for lot in traced.lots {
    shipment = shipments[lot.shipment]
    @parts.push(order.part_of(shipment, lot.garments))
    @jobs.push(Job {
      first: @day_of(deliveries[lot.delivery].date),
      last: @day_of(shipment.batch.date),
      work: order.sewing_minutes.units * lot.garments,
    })
  }

  last_shipment = shipments.last() else return
  for at, garments in traced.untraced {
    if garments > 0 {
      part = order.part_of(shipments[at], garments)
      @untraced.push(Gap { part, through: last_shipment.batch.date })
    }
  }
}

fn Workload.day_of(self, date: Date) -> Size { time.days_between(@dates[0], date) }

fn OrderRecords.part_of(self, shipment: Entry, garments: Int) -> Part {
  Part { order: @id, shipment: shipment.id, departed: shipment.batch.date, garments }
}
