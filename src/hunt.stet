// Looks in the composite leaves for factors beyond the limit.
//
// A leaf is split by the first of its attempts that finds a divisor, and its parts go on from that
// attempt. So the order in which the leaves take turns, and how many attempts are made at once,
// can't change the tree.
import big { Nat }
import parallel
import ./cyclotomic { Piece, phi }
import ./effort { Attempt, Digits, attempt_count }
import ./factors
import ./finds
import ./number { exact_quotient, is_longer_than }
import ./plan { Bound, Plan }
import ./primes
import ./progress { Progress, are_longer_than }

// The most digits that a composite may have, and still be hunted.
pub type Longest = Int where 1 <= it <= 1_000_000

pub data Hunt { digits: Digits, longest: Longest? = none, cores: Int where it >= 1 }

// A composite leaf, the position of its piece, and the numbers of the attempts that it could be
// given now.
data Quarry { piece: Size, leaf: Nat, next: Size, end: Size }

data Job { quarry: read Quarry, attempt: Attempt }

// Whether each piece is the same as before, with nothing lost.
pub spec fn keep_all(found: [Progress], searched: [Progress]) -> Bool {
  found.size == searched.size and every at, piece in found {
    piece.follows(searched[at]) and if searched[at].is_finished() { piece.is_finished() }
  }
}

// Whether each piece is labeled, and has no composite of this many digits or fewer.
pub spec fn have_only_longer(digits: Int, pieces: [Progress]) -> Bool {
  every piece in pieces {
    piece.labels is some(known) and are_longer_than(digits, known, piece.factors.parts)
  }
}

// Whether `longest` leaves a composite out of the hunt.
spec fn Hunt.passes_over(self, leaf: Nat) -> Bool {
  @longest is some(most)
    and leaf.value() >= big.power(10, most)
    and leaf.value() >= big.power(10, 2 * @digits)
}

// Takes each piece as the search left it, and reports each split on standard error.
pub fn Hunt.run(self, pieces: [Piece], searched: [Progress]) -> List<Progress> {
  proved require pieces.size == searched.size
  proved require every at, piece in pieces {
    searched[at].factors.whole.value() == phi(piece.base, piece.order)
  }

  claim keep_all(result, searched) and have_only_longer(2 * @digits, result)

  var found = copy searched
  var next_attempts = Map<Nat, Size>(), plans = Map<Bound, Plan>()
  loop {
    invariant keep_all(found, searched)

    quarries = @quarries(found, next_attempts)
    if quarries.is_empty() { return found }

    jobs = @next_jobs(quarries)
    keep_plans_for(jobs, edit plans)
    divisors = parallel.map(jobs, job => job.attempt.find_divisor(job.quarry.leaf, plans))
    for at, job in jobs {
      settle(
        job,
        divisors[at],
        pieces[job.quarry.piece],
        edit found[job.quarry.piece],
        edit next_attempts,
      )
    }

    found.parallel_each((_, edit piece) => piece.label())
  }
}

fn Hunt.quarries(self, pieces: [Progress], next_attempts: Map<Nat, Size>) -> List<Quarry> {
  claim if result.is_empty() { have_only_longer(2 * @digits, pieces) }

  // A composite that's too long gets no attempts, and any other is hunted until it has had them
  // all.
  claim every quarry in result { not @passes_over(quarry.leaf) }
  claim every progress in pieces {
    every leaf in progress.composites() {
      @passes_over(leaf)
        or (next_attempts.get(leaf) else 0) >= attempt_count(@digits)
        or any quarry in result { quarry.leaf == leaf }
    }
  }

  count = attempt_count(@digits)
  short_bound = Nat.from_u64(10).pow(2 * @digits)
  var quarries = List<Quarry>()
  for piece, progress in pieces {
    invariant if quarries.is_empty() { have_only_longer(2 * @digits, pieces[..piece]) }

    composites = progress.composites()
    for at, leaf in composites {
      invariant if quarries.is_empty() {
        have_only_longer(2 * @digits, pieces[..piece])
          and every earlier in composites[..at] { earlier.value() >= short_bound.value() }
      }

      // A short composite is sure to have a short enough factor, so its attempts never run out.
      // None may be left in the tree, so it isn't passed over either, however low `longest` is.
      is_short = leaf.compare(short_bound) < 0
      if not is_short and @longest is some(most) and is_longer_than(most, leaf) { continue }

      next = next_attempts.get(leaf) else 0
      end = if is_short { next + @cores } else { min(next + @cores, count) }
      if next < end { quarries.push_unique(Quarry { piece, leaf, next, end }) }
    }
  }

  quarries
}

// Returns up to a job for each core, from the earliest round and the shortest leaves first. A find
// isn't seen until they've all ended, so none of them takes much longer than the first.
fn Hunt.next_jobs(self, quarries: [Quarry]) -> List<Job> {
  var jobs = List<Job>()
  for quarry in quarries {
    for number in quarry.next..quarry.end {
      jobs.push(Job { quarry, attempt: Attempt(number, @digits) })
    }
  }

  jobs.sort_by(job => (job.attempt.round, job.quarry.leaf.bit_length()))
  jobs.truncate(@cores)
  most = 4.0 * jobs[0].cost()
  if jobs.find_where(job => job.cost() > most) is some(at) { jobs.truncate(at) }
  jobs
}

// This is only roughly in proportion to the time that it takes.
fn Job.cost(self) -> F64 {
  F64(@quarry.leaf.limbs.size + 1).powi(2) * F64(@attempt.bound else 1)
}

// The plans of high levels take megabytes, so those that are done with are dropped.
fn keep_plans_for(jobs: [Job], edit plans: Map<Bound, Plan>) {
  bounds = jobs.filter_map(job => job.attempt.bound)
  plans.retain((bound, _) => bounds.has(bound))
  for bound in bounds {
    if not plans.has(bound) { plans[bound] = Plan(bound) }
  }
}

// Takes in a job's outcome, unless an earlier attempt has split its leaf.
fn settle(
  job: Job,
  divisor: Nat?,
  piece: Piece,
  edit progress: Progress,
  edit next_attempts: Map<Nat, Size>,
) {
  proved require progress.factors.whole.value() == phi(piece.base, piece.order)
  claim progress.follows(old progress)
  claim if (old progress).is_finished() { progress.is_finished() }

  leaf = job.quarry.leaf
  before = copy progress.factors.parts
  if not before.has(leaf) { return }
  part = divisor else {
    next_attempts[leaf] = job.attempt.number + 1
    return
  }

  other = exact_quotient(leaf, part)
  smaller = if part.compare(other) <= 0 { part } else { other }
  proof factors.part_divides_product(leaf, before)
  proof primes.cofactor_divides(part.value(), leaf.value())
  finds.announce(smaller, piece)
  progress.split(smaller)
  for each in progress.factors.parts {
    if not before.has(each) { next_attempts[each] = job.attempt.number }
  }
}
