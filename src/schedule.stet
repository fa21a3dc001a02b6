// Fits sewing work into a factory's days. A day here is an index into a list of capacities.
part proofs/schedule

// An amount of sewing, in thousandths of a standard minute.
pub type Work = Int where it >= 0

// Work that has to be done from day `first` through day `last`.
pub data Job { first: Size, last: Size, work: Work } where first <= last and work > 0

// The most that can be sewn in a day, if anything limits it.
pub type Capacity = bounded(Work) | unbounded

// Part of a day's capacity, spent on the job with this index.
pub data Booking { day: Size, job: Size, work: Work }

// `unplaced` has the work of each job that didn't fit.
pub data Schedule { bookings: List<Booking>, unplaced: List<Work> }

pub spec fn booked_on(bookings: [Booking], day: Int) -> Int {
  bookings.sum(booking => if booking.day == day { booking.work } else { 0 })
}

pub spec fn booked_for(bookings: [Booking], job: Int) -> Int {
  bookings.sum(booking => if booking.job == job { booking.work } else { 0 })
}

// A worker's minute is never spent twice.
pub spec fn is_within_capacity(bookings: [Booking], days: [Capacity]) -> Bool {
  every day in 0..days.size {
    if days[day] is :bounded(capacity) { booked_on(bookings, day) <= capacity }
  }
}

// Nothing is sewn before its fabric arrives, or after it has left.
pub spec fn is_on_time(bookings: [Booking], jobs: [Job]) -> Bool {
  every booking in bookings {
    booking.job < jobs.size and jobs[booking.job].first <= booking.day <= jobs[booking.job].last
  }
}

// No work is lost or made up.
pub spec fn adds_up(bookings: [Booking], unplaced: [Work], jobs: [Job]) -> Bool {
  unplaced.size == jobs.size
    and every job in 0..jobs.size { booked_for(bookings, job) + unplaced[job] == jobs[job].work }
}

// All of a bounded day's minutes went to jobs that leave by the deadline.
pub spec fn is_full(
  day: Int,
  deadline: Int,
  bookings: [Booking],
  jobs: [Job],
  days: [Capacity],
) -> Bool {
  days.get(day) is some(:bounded(capacity))
    and booked_on(bookings, day) == capacity
    and every booking in bookings {
      if booking.day == day {
        booking.job < jobs.size and jobs[booking.job].last <= deadline
      }
    }
}

// Work only waits for a later day if its earlier ones are full of work that's as urgent.
pub spec fn is_prompt(bookings: [Booking], jobs: [Job], days: [Capacity]) -> Bool {
  every booking in bookings {
    booking.job < jobs.size and every day in jobs[booking.job].first..booking.day {
      is_full(day, jobs[booking.job].last, bookings, jobs, days)
    }
  }
}

// Each unfinished job found all of its days before `end` full of work that's as urgent.
pub spec fn had_no_room(
  end: Int,
  bookings: [Booking],
  unplaced: [Work],
  jobs: [Job],
  days: [Capacity],
) -> Bool {
  unplaced.size == jobs.size and every at in 0..jobs.size {
    every day in jobs[at].first..end {
      if unplaced[at] > 0 and day <= jobs[at].last {
        is_full(day, jobs[at].last, bookings, jobs, days)
      }
    }
  }
}

// Spends each day on the waiting jobs that leave soonest. Since a job can be split over days and
// workers, no other order places more work.
pub fn fit(jobs: [Job], days: [Capacity]) -> Schedule {
  claim never panics
  claim is_within_capacity(result.bookings, days)
  claim is_on_time(result.bookings, jobs)
  claim adds_up(result.bookings, result.unplaced, jobs)
  claim is_prompt(result.bookings, jobs, days)
  claim had_no_room(days.size, result.bookings, result.unplaced, jobs, days)

  var bookings = List<Booking>(), unplaced: List<Work> = jobs.map(job => job.work)
  var upcoming = List.filled_by(jobs.size, job => job).sorted_by(job => -jobs[job].first)
  var waiting = Heap<Int>()
  for day, capacity in days {
    invariant adds_up(bookings, unplaced, jobs) and have_fabric(waiting.items(), jobs, day)
    invariant every later in day..days.size { booked_on(bookings, later) == 0 }
    invariant every booking in bookings { booking.day < day }
    invariant is_prompt(bookings, jobs, days)
    invariant had_no_room(day, bookings, unplaced, jobs, days)
    invariant are_queued(upcoming, waiting.items(), unplaced, jobs, day)
    invariant is_latest_first(upcoming, jobs)
    invariant is_heap(waiting.items(), (a, b) => goes_before(jobs, a, b))

    while upcoming.last() is some(job) and jobs[job].first <= day {
      invariant have_fabric(waiting.items(), jobs, day)
      invariant are_queued(upcoming, waiting.items(), unplaced, jobs, day)
      invariant is_latest_first(upcoming, jobs)
      invariant is_heap(waiting.items(), (a, b) => goes_before(jobs, a, b))

      waiting.push(job, (a, b) => goes_before(jobs, a, b))
      upcoming.pop()
    }

    prove every job in upcoming { jobs[job].first > day }
    var spent = 0
    while waiting.peek() is some(job) {
      invariant is_within_capacity(bookings, days) and is_on_time(bookings, jobs)
      invariant adds_up(bookings, unplaced, jobs) and have_fabric(waiting.items(), jobs, day)
      invariant every later in day + 1..days.size { booked_on(bookings, later) == 0 }
      invariant if capacity is :bounded(limit) {
        spent == booked_on(bookings, day) and 0 <= spent <= limit
      }

      invariant every booking in bookings { booking.day <= day }
      invariant is_prompt(bookings, jobs, days)
      invariant had_no_room(day, bookings, unplaced, jobs, days)
      invariant are_queued(upcoming, waiting.items(), unplaced, jobs, day)
      invariant is_heap(waiting.items(), (a, b) => goes_before(jobs, a, b))
      invariant went_first(day, bookings, waiting.items(), jobs)

      proof heap_root_is_minimum(waiting.items(), (a, b) => goes_before(jobs, a, b))
      prove every other in waiting.items() { jobs[job].last <= jobs[other].last }

      if day <= jobs[job].last {
        work = match capacity {
          :bounded(limit) => min(unplaced[job], limit - spent)
          :unbounded => unplaced[job]
        }

        if work > 0 {
          proof book_today(Booking { day, job, work }, bookings, unplaced, jobs, days)
          bookings.push(Booking { day, job, work })
        }

        if capacity is :bounded(_) { spent += work }
        unplaced[job] -= work
        prove went_first(day, bookings, waiting.items(), jobs)
        prove had_no_room(day, bookings, unplaced, jobs, days)
        if unplaced[job] > 0 {
          prove every other in waiting.items() {
            is_full(day, jobs[other].last, bookings, jobs, days)
          }

          break  // The day is full.
        }
      }

      waiting.pop((a, b) => goes_before(jobs, a, b))
    }

    prove every other in waiting.items() { is_full(day, jobs[other].last, bookings, jobs, days) }
    prove every at in 0..jobs.size {
      if unplaced[at] > 0 and jobs[at].first <= day <= jobs[at].last { waiting.items().has(at) }
    }
  }

  Schedule { bookings, unplaced }
}

fn goes_before(jobs: [Job], a: Int, b: Int) -> Bool { (jobs[a].last, a) < (jobs[b].last, b) }
