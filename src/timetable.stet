// Shows an auditor how the work was fitted. It's one way that the work could have been done, and
// not a record of how it was.
import json { Json }
import time { Date }
import ./audit { Span }
import ./capacity { Minutes }
import ./schedule
import ./workload { Records }

pub data Timetable is Json { days: List<Day> }

// `available_minutes` is null for a day that has no staffing report.
pub data Day { date: Date, available_minutes: Minutes?, work: List<Sewing> = [] }
pub Day is Json { writes_null = true }

pub data Sewing { order: Text, shipment: Text, minutes: Minutes }

pub fn draw_up(records: Records, span: Span) -> Timetable {
  load = records.workload()
  var days = List.filled_by(load.dates.size, day => Day {
    date: load.dates[day],
    available_minutes: match load.days[day] {
      :reported(work) => some(Minutes.units(work))
      :unreported => none
    },
  })

  for booking in schedule.fit(load.jobs, load.days).bookings {
    part = load.parts[booking.job]
    minutes = Minutes.units(booking.work)
    days[booking.day].work.push(Sewing { order: part.order, shipment: part.shipment, minutes })
  }

  Timetable { days: days.filter(day => span.has(day.date)) }
}
