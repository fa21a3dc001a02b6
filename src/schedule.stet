// Fits sewing work into a factory's days. A day here is an index into a list of capacities.

// An amount of sewing, in thousandths of a standard minute.
pub type Work = Int where it >= 0

// Work that has to be done from day `first` through day `last`.
pub data Job { first: Size, last: Size, work: Work } where first <= last and work > 0

// The most that can be sewn in a day. Nothing limits a day that has no staffing report.
pub type Capacity = reported(Work) | unreported

// Part of a day's capacity, spent on the job with this index.
pub data Booking { day: Size, job: Size, work: Work }

// `unplaced` has the work of each job that didn't fit.
pub data Schedule { bookings: List<Booking>, unplaced: List<Work> }

pub spec fn booked_on(bookings: [Booking], day: Int) -> Int {
  bookings.sum(booking => if booking.day == day { booking.work } else { 0 })
}

pub spec fn booked_for(bookings: [Booking], job: Int) -> Int {
  bookings.sum(booking => if booking.job == job { booking.work } else { 0 })
}

// A worker's minute is never spent twice.
pub spec fn is_within_capacity(bookings: [Booking], days: [Capacity]) -> Bool {
  every day in 0..days.size {
    if days[day] is :reported(capacity) { booked_on(bookings, day) <= capacity }
  }
}

// Nothing is sewn before its fabric arrives, or after it has left.
pub spec fn is_on_time(bookings: [Booking], jobs: [Job]) -> Bool {
  every booking in bookings {
    booking.job < jobs.size and jobs[booking.job].first <= booking.day <= jobs[booking.job].last
  }
}

// No work is lost or made up.
pub spec fn adds_up(bookings: [Booking], unplaced: [Work], jobs: [Job]) -> Bool {
  unplaced.size == jobs.size
    and every job in 0..jobs.size { booked_for(bookings, job) + unplaced[job] == jobs[job].work }
}

// Spends each day on the waiting jobs that leave soonest. Since a job can be split over days and
// workers, no other order places more work.
pub fn fit(jobs: [Job], days: [Capacity]) -> Schedule {
  claim is_within_capacity(result.bookings, days)
  claim is_on_time(result.bookings, jobs)
  claim adds_up(result.bookings, result.unplaced, jobs)

  var bookings = List<Booking>(), unplaced: List<Work> = jobs.map(job => job.work)
  var upcoming = List.filled_by(jobs.size, job => job).sorted_by(job => -jobs[job].first)
  var waiting = Heap<Int>()
  for day, capacity in days {
    invariant adds_up(bookings, unplaced, jobs) and have_fabric(waiting.items(), jobs, day)
    invariant every later in day..days.size { booked_on(bookings, later) == 0 }

    while upcoming.last() is some(job) and jobs[job].first <= day {
      waiting.push(job, (a, b) => goes_before(jobs, a, b))
      upcoming.pop()
    }

    var spent = 0
    while waiting.peek() is some(job) {
      invariant is_within_capacity(bookings, days) and is_on_time(bookings, jobs)
      invariant adds_up(bookings, unplaced, jobs) and have_fabric(waiting.items(), jobs, day)
      invariant every later in day + 1..days.size { booked_on(bookings, later) == 0 }
      invariant spent == booked_on(bookings, day)

      if day <= jobs[job].last {
        work = match capacity {
          :reported(limit) => min(unplaced[job], limit - spent)
          :unreported => unplaced[job]
        }

        if work > 0 { bookings.push(Booking { day, job, work }) }
        spent += work
        unplaced[job] -= work
        if unplaced[job] > 0 { break }  // The day is full.
      }

      waiting.pop((a, b) => goes_before(jobs, a, b))
    }
  }

  Schedule { bookings, unplaced }
}

fn goes_before(jobs: [Job], a: Int, b: Int) -> Bool { (jobs[a].last, a) < (jobs[b].last, b) }

spec fn have_fabric(waiting: [Int], jobs: [Job], day: Int) -> Bool {
  every job in waiting { 0 <= job < jobs.size and jobs[job].first <= day }
}
