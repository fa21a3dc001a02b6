import random

fn job(first: Size, last: Size, work: Size) -> Job { Job { first, last, work } }

fn overload(first: Size, last: Size, required: Int, available: Int) -> Overload {
  Overload { period: Period { first, last }, required, available }
}

fn days_of_ten(count: Size) -> List<Capacity> { List.filled(count, Capacity.bounded(10)) }

test "an exact fit isn't an overload, and the least bit more is" {
  expect find([job(0, 1, 20)], days_of_ten(2)) == []
  expect find([job(0, 1, 21)], days_of_ten(2)) == [overload(0, 1, 21, 20)]
}

test "a period reaches back through a chain of jobs that each fit alone" {
  jobs = [job(1, 2, 15), job(2, 3, 10), job(3, 4, 16)]
  expect find(jobs, days_of_ten(6)) == [overload(1, 4, 41, 40)]
}

test "a job that could be done at another time isn't blamed" {
  expect find([job(0, 4, 40), job(2, 2, 11)], days_of_ten(5)) == [overload(2, 2, 11, 10)]
}

test "overloads that share no day are reported apart" {
  expect find([job(1, 1, 12), job(0, 0, 11)], days_of_ten(2))
    == [overload(0, 0, 11, 10), overload(1, 1, 12, 10)]
}

test "an unbounded day excuses only the jobs that could have used it" {
  days: List<Capacity> = [:bounded(10), :unbounded, :bounded(10)]
  expect find([job(0, 2, 900), job(2, 2, 11)], days) == [overload(2, 2, 11, 10)]
}

// The model, from the spec's words: by how much a period's required work exceeds what's available.
fn excess(jobs: [Job], days: [Capacity], first: Int, last: Int) -> Int {
  var total = 0
  for day in first..=last {
    :bounded(capacity) = days[day] else return 0
    total -= capacity
  }

  for next in jobs {
    if first <= next.first and next.last <= last { total += next.work }
  }

  max(total, 0)
}

// The most excess that any separate periods add up to. No schedule can leave less unplaced.
fn worst_total(jobs: [Job], days: [Capacity]) -> Int {
  var worst_before: List<Int> = [0]
  for last in 0..days.size {
    var worst = 0
    for first in 0..=last {
      worst = max(worst, worst_before[first] + excess(jobs, days, first, last))
    }

    worst_before.push(worst)
  }

  worst_before[days.size]
}

test "the shortfalls match a search of every period" (seed: u64) {
  var rng = random.new(seed)
  days = List.filled_by(1 + rng.below(14), _ => {
    if rng.below(8) == 0 { Capacity.unbounded } else { Capacity.bounded(rng.below(8)) }
  })

  jobs = List.filled_by(rng.below(12), _ => {
    first = rng.below(days.size)
    job(first, first + rng.below(min(days.size - first, 6)), 1 + rng.below(12))
  })

  found = find(jobs, days)
  expect found.sum(it => it.required - it.available) == worst_total(jobs, days)
  expect schedule.fit(jobs, days).unplaced.sum() == worst_total(jobs, days)

  // Which job wins a tie makes no difference to who is flagged.
  expect find(jobs.reversed(), days) == found
}
