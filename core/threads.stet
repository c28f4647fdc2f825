// Shares work among the cores if there's enough of it. A small plan never starts a thread.
import parallel

// Starting threads pays for itself at about this many jobs.
const many_jobs = 1 << 14

pub inline fn are_worth_it(jobs: Int) -> Bool { jobs >= many_jobs }

// Returns both results, or fails with the first's failure if both fail.
pub inline fn both<A: Owned, B: Owned, E>(
  jobs: Int,
  first: nonblocking fn() -> A fails E,
  second: pure fn() -> B fails E,
) -> (A, B) fails E {
  if are_worth_it(jobs) { parallel.both_complete(first, second) } else { (first(), second()) }
}

pub inline fn filled_by<T>(jobs: Int, size: Size, make: pure fn(Int) -> T) -> List<T> {
  if are_worth_it(jobs) { parallel.filled_by(size, make) } else { List.filled_by(size, make) }
}
