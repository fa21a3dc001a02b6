// Turns a day's declared staffing and its inspected floor into the most sewing that it could have
// done.
import format { Flat }
import json { Json }
import time { Date }

// Three places are enough for hours times a percentage, so nothing is ever rounded.
pub type Minutes = Decimal(3)

pub type Workers = Int where 0 <= it <= 100_000
pub type Hours = Decimal(2)
pub type HoursInDay = Hours where 0 <= it <= 24

// Sewing workers who each worked this long, overtime included.
pub data Shift { workers: Workers, hours: HoursInDay }

pub const max_shifts = 50

// The standard minutes of sewing that a worker does in 100 minutes on the clock.
pub type Efficiency = Int where 1 <= it <= 300

pub type Workstations = Int where 1 <= it <= 100_000
pub type FloorHours = Hours where 0.01 <= it <= 24

// How many people can sew at once, how many of those may sew the brand's orders, and the longest
// that they can run in a day.
pub data Floor { workstations: Workstations, brand_workstations: Workstations, hours: FloorHours }
  where brand_workstations <= workstations, "`brand_workstations` can't be more than `workstations`"

pub Floor is Json

// It covers its date, and every day until the next one's.
pub data Inspection is Json { date: Date, floor: Flat<Floor> }

pub fn available_minutes(shifts: [Shift], efficiency: Efficiency) -> Minutes {
  proved require shifts.size <= max_shifts
  claim never panics

  // minutes = hours * 60 * efficiency / 100, in thousandths of a minute and hundredths of an hour.
  claim result.units * 100 * 100
    == shifts.sum(shift => shift.workers * shift.hours.units) * 60 * efficiency * 1000

  // A hundredth of an hour at 1% is six thousandths of a minute.
  Minutes.units(shifts.sum(shift => shift.workers * shift.hours.units) * efficiency * 6)
}

expect available_minutes([], 100) == 0
expect available_minutes([Shift { workers: 1, hours: 0.01 }], 1) == 0.006

expect available_minutes([Shift { workers: 10, hours: 8 }, Shift { workers: 4, hours: 2.5 }], 85)
  == 4590

// The most that can be sewn for the brand in a day.
pub fn Floor.limit(self, efficiency: Efficiency) -> Minutes {
  available_minutes([Shift { workers: @brand_workstations, hours: @hours }], efficiency)
}

// What a report counts for. A shift's workers sew at the same time, so each needs a workstation.
pub fn Floor.credit(self, shifts: [Shift], efficiency: Efficiency) -> Minutes {
  proved require shifts.size <= max_shifts

  seated = shifts.map(shift => Shift { ..shift, workers: min(shift.workers, @brand_workstations) })
  min(available_minutes(seated, efficiency), @limit(efficiency))
}

// Whether a report is more than the whole floor could hold, with every brand's workstations.
pub fn Floor.is_overstated_by(self, shifts: [Shift]) -> Bool {
  proved require shifts.size <= max_shifts

  shifts.any(shift => shift.workers > @workstations)
    or shifts.any(shift => shift.workers > 0 and shift.hours > @hours)
    or shifts.sum(shift => shift.workers * shift.hours.units) > @workstations * @hours.units
}
