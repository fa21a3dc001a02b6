// What's true of the queues and the bookings while `fit` works through the days.
part of schedule

spec fn have_fabric(waiting: [Int], jobs: [Job], day: Int) -> Bool {
  every job in waiting { 0 <= job < jobs.size and jobs[job].first <= day }
}

spec fn is_latest_first(upcoming: [Int], jobs: [Job]) -> Bool {
  (every job in upcoming { 0 <= job < jobs.size }) and every j in 0..upcoming.size {
    every i in 0..j { jobs[upcoming[i]].first >= jobs[upcoming[j]].first }
  }
}

// No job is forgotten while it has work and time left.
spec fn are_queued(
  upcoming: [Int],
  waiting: [Int],
  unplaced: [Work],
  jobs: [Job],
  day: Int,
) -> Bool {
  unplaced.size == jobs.size and every job in 0..jobs.size {
    unplaced[job] == 0 or jobs[job].last < day or upcoming.has(job) or waiting.has(job)
  }
}

// What has been booked on a day is as urgent as all that's still waiting.
spec fn went_first(day: Int, bookings: [Booking], waiting: [Int], jobs: [Job]) -> Bool {
  every booking in bookings {
    every job in waiting {
      booking.job < jobs.size
        and 0 <= job < jobs.size
        and if booking.day == day { jobs[booking.job].last <= jobs[job].last }
    }
  }
}

// A booking leaves the days before it as they were.
proof fn book_today(
  new: Booking,
  bookings: [Booking],
  unplaced: [Work],
  jobs: [Job],
  days: [Capacity],
) {
  require every booking in bookings { booking.day <= new.day }
  require is_prompt(bookings, jobs, days), had_no_room(new.day, bookings, unplaced, jobs, days)
  require new.job < jobs.size and unplaced[new.job] > 0 and new.day <= jobs[new.job].last
  claim is_prompt(bookings + [new], jobs, days)
  claim had_no_room(new.day, bookings + [new], unplaced, jobs, days)
}
