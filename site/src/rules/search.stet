// Looks for the best whole sets, a little at a time.
//
// Twenty curves have too many sets to try. So the search splits them into branches, takes the most
// promising first, and drops a whole branch when none of its sets could be listed.
import ./bounds { Bounds }
import ./fitting { Fitting }
import ./rack { Plate }
import ./sets { Curve, Score, Shortlist }

// Past this many waiting branches the search goes depth first, which takes no more memory.
const usual_max_queued = 50_000

// Judging a lens takes about as long as splitting this many branches.
const effort_to_judge = 20

// The sets in which each curve takes an option from its `first` to its `last`. None of them has a
// better score than `least`.
data Branch { first: List<Int>, last: List<Int>, least: Score }

fn Branch.new(curves: [Curve], take first: List<Int>, take last: List<Int>) -> Branch {
  var left_free = 0, squared_shares = 0.0
  for number, curve in curves {
    if curve.options[first[number]] is some(plate) {
      squared_shares += sets.squared_share(curve.radius, plate)
    } else {
      left_free += 1
    }
  }

  Branch { first, last, least: Score { left_free, change: sets.change_of(squared_shares) } }
}

fn is_more_promising(one: Branch, other: Branch) -> Bool { one.least < other.least }

// The curve whose options to split, and the last of them that goes in the better half. It's none
// if the branch has just one set. Which curves stay free is settled before any plate is.
fn Branch.fork(self, curves: [Curve]) -> (Int, Int)? {
  for number, curve in curves {
    if @first[number] < @last[number] and curve.options[@last[number]] is none {
      return (number, @last[number] - 1)
    }
  }

  for number in 0..curves.size {
    if @first[number] < @last[number] { return (number, @first[number]) }
  }

  none
}

// The branches that are still to be looked at.
type Pending { queue: Heap<Branch> = Heap(), overflow: List<Branch> = [], max_queued: Int }

fn Pending.push(edit self, take branch: Branch) {
  if @queue.size < @max_queued {
    @queue.push(branch, is_more_promising)
  } else {
    @overflow.push(branch)
  }
}

fn Pending.pop(edit self) -> Branch? {
  if @overflow.is_empty() { @queue.pop(is_more_promising) } else { @overflow.pop() }
}

pub type Search {
  fitting: Fitting,
  curves: List<Curve>,
  bounds: Bounds,
  pending: Pending,
  pub readonly best: Shortlist,
}

pub fn Search.new(
  take fitting: Fitting,
  plates: [Plate],
  max_queued: Int = usual_max_queued,
) -> Search {
  curves = sets.curves_of(fitting, plates)
  var pending = Pending { max_queued }
  pending.push(Branch(curves, curves.map(_ => 0), curves.map(curve => curve.options.size - 1)))
  Search { bounds: Bounds(fitting, curves), fitting, curves, pending, best: Shortlist() }
}

pub fn Search.is_finished(self) -> Bool {
  @pending.queue.is_empty() and @pending.overflow.is_empty()
}

// Goes on for about as long as it takes to split `effort` branches.
pub fn Search.advance(edit self, effort: Int) {
  var spent = 0
  while spent < effort and not @is_finished() { spent += @step() }
}

// Deals with one branch, and returns the effort that it took.
fn Search.step(edit self) -> Int {
  branch = @pending.pop() else return 1
  if @best.shuts_out(branch.least) or @bounds.rule_out(branch.first, branch.last) { return 1 }

  (number, middle) = branch.fork(@curves) else {
    if sets.try_out(@fitting, @curves, branch.first) is some(set) { @best.consider(set) }
    return effort_to_judge
  }

  var (worse_first, better_last) = (copy branch.first, copy branch.last)
  (worse_first[number], better_last[number]) = (middle + 1, middle)
  @pending.push(Branch(@curves, worse_first, branch.last))
  @pending.push(Branch { ..branch, last: better_last })
  1
}
