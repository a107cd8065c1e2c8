// Looks in the composite leaves for factors beyond the limit.
//
// A leaf is split by the first of its attempts that finds a divisor, and its parts go on from that
// attempt. So the order in which the leaves take turns, and how many attempts are made at once,
// can't change the tree.
import big { Nat }
import io
import parallel
import ./cyclotomic { Piece }
import ./effort { Attempt, Digits, attempt_count }
import ./number { exact_quotient }
import ./plan { Bound, Plan }
import ./progress { Progress }

pub data Hunt { digits: Digits, cores: Int where it >= 1 }

// A composite leaf, the position of its piece, and the numbers of the attempts that it could be
// given now.
data Quarry { piece: Size, leaf: Nat, next: Size, end: Size }

data Job { quarry: read Quarry, attempt: Attempt }

// Takes each piece as the search left it, and reports each split on standard error.
pub fn Hunt.run(self, pieces: [Piece], searched: [Progress]) -> List<Progress> {
  var found = copy searched
  var next_attempts = Map<Nat, Size>(), plans = Map<Bound, Plan>()
  loop {
    quarries = @quarries(found, next_attempts)
    if quarries.is_empty() { return found }

    jobs = @next_jobs(quarries)
    keep_plans_for(jobs, edit plans)
    divisors = parallel.map(jobs, job => job.attempt.find_divisor(job.quarry.leaf, plans))
    for at, job in jobs {
      settle(
        job,
        divisors[at],
        pieces[job.quarry.piece],
        edit found[job.quarry.piece],
        edit next_attempts,
      )
    }

    found.parallel_each((_, edit piece) => piece.label())
  }
}

fn Hunt.quarries(self, pieces: [Progress], next_attempts: Map<Nat, Size>) -> List<Quarry> {
  count = attempt_count(@digits)
  short_bound = Nat.from_u64(10).pow(2 * @digits)
  var quarries = List<Quarry>()
  for piece, progress in pieces {
    for leaf in progress.composites() {
      // A short composite is sure to have a short enough factor, so its attempts never run out.
      is_short = leaf.compare(short_bound) < 0
      next = next_attempts.get(leaf) else 0
      end = if is_short { next + @cores } else { min(next + @cores, count) }
      if next < end { quarries.push_unique(Quarry { piece, leaf, next, end }) }
    }
  }

  quarries
}

// Returns up to a job for each core, from the earliest round and the shortest leaves first. A find
// isn't seen until they've all ended, so none of them takes much longer than the first.
fn Hunt.next_jobs(self, quarries: [Quarry]) -> List<Job> {
  var jobs = List<Job>()
  for quarry in quarries {
    for number in quarry.next..quarry.end {
      jobs.push(Job { quarry, attempt: Attempt(number, @digits) })
    }
  }

  jobs.sort_by(job => (job.attempt.round, job.quarry.leaf.bit_length()))
  jobs.truncate(@cores)
  most = 4.0 * jobs[0].cost()
  if jobs.find_where(job => job.cost() > most) is some(at) { jobs.truncate(at) }
  jobs
}

// This is only roughly in proportion to the time that it takes.
fn Job.cost(self) -> F64 {
  F64(@quarry.leaf.limbs.size + 1).powi(2) * F64(@attempt.bound else 1)
}

// The plans of high levels take megabytes, so those that are done with are dropped.
fn keep_plans_for(jobs: [Job], edit plans: Map<Bound, Plan>) {
  bounds = jobs.filter_map(job => job.attempt.bound)
  plans.retain((bound, _) => bounds.has(bound))
  for bound in bounds {
    if not plans.has(bound) { plans[bound] = Plan(bound) }
  }
}

// Takes in a job's outcome, unless an earlier attempt has split its leaf.
fn settle(
  job: Job,
  divisor: Nat?,
  piece: Piece,
  edit progress: Progress,
  edit next_attempts: Map<Nat, Size>,
) {
  leaf = job.quarry.leaf
  before = copy progress.factors.parts
  if not before.has(leaf) { return }
  part = divisor else {
    next_attempts[leaf] = job.attempt.number + 1
    return
  }

  other = exact_quotient(leaf, part)
  smaller = if part.compare(other) <= 0 { part } else { other }
  announce(smaller, piece)
  progress.split(smaller)
  for each in progress.factors.parts {
    if not before.has(each) { next_attempts[each] = job.attempt.number }
  }
}

// A log line would cut a long number short.
fn announce(factor: Nat, piece: Piece) {
  io.print_error("cyclo: found {factor.decimal()} in {piece.name()}")
}
