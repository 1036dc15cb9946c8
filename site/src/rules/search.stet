// Looks for the best whole sets, a little at a time.
//
// Twenty curves have too many sets to try. So the search splits them into branches, takes the most
// promising first, and drops a whole branch when none of its sets could be listed.
import ./bounds { Bounds }
import ./fitting { Fitting }
import ./rack { Plate }
import ./sets { Score, Shortlist, Slot, WholeSet }

// Past this many waiting branches the search goes depth first, which takes no more memory.
const usual_max_queued = 50_000

// Judging a lens takes about as long as splitting this many branches.
const effort_to_judge = 20

// The sets in which each slot takes an option from its `first` to its `last`. None of them has a
// better score than `least`.
data Branch { first: List<Int>, last: List<Int>, least: Score }

fn Branch.new(slots: [Slot], take first: List<Int>, take last: List<Int>) -> Branch {
  Branch { least: least_score(slots, first), first, last }
}

// A slot's later options change its curve more, or leave it free, and a free curve may not move at
// all.
fn least_score(slots: [Slot], first: [Int]) -> Score {
  var left_free = 0, squared_shares = 0.0
  for number, slot in slots {
    if slot.options[first[number]] is some(plate) {
      squared_shares += sets.squared_share(slot.curve.radius, plate)
    } else {
      left_free += 1
    }
  }

  Score { left_free, change: sets.change_of(squared_shares) }
}

spec fn are_picks(slots: [Slot], picks: [Int]) -> Bool {
  picks.size == slots.size and every n in 0..slots.size { 0 <= picks[n] < slots[n].options.size }
}

spec fn lie_between(slots: [Slot], first: [Int], picks: [Int], last: [Int]) -> Bool {
  are_picks(slots, first)
    and are_picks(slots, picks)
    and are_picks(slots, last)
    and every n in 0..slots.size { first[n] <= picks[n] <= last[n] }
}

spec fn Branch.has(self, slots: [Slot], picks: [Int], set: WholeSet) -> Bool {
  lie_between(slots, @first, picks, @last) and @least <= set.score
}

// The two estimates by which a branch is dropped are never too harsh on this set. The proof takes
// that on trust, and search.tests and bounds.tests try it.
spec fn is_estimated_fairly(slots: [Slot], bounds: Bounds, picks: [Int], set: WholeSet) -> Bool {
  every first: List<Int> {
    every last: List<Int> {
      if lie_between(slots, first, picks, last) {
        least_score(slots, first) <= set.score and not bounds.rule_out(first, last)
      }
    }
  }
}

fn is_more_promising(one: Branch, other: Branch) -> Bool { one.least < other.least }

// The slot whose options to split, and the last of them that goes in the better half. It's none
// if the branch has just one set. Which curves stay free is settled before any plate is.
fn Branch.fork(self, slots: [Slot]) -> (Int, Int)? {
  claim if result is some((number, middle)) {
    0 <= number < slots.size and @first[number] <= middle < @last[number]
  } else {
    every number in 0..slots.size { @first[number] >= @last[number] }
  }

  for number, slot in slots {
    if @first[number] < @last[number] and slot.options[@last[number]] is none {
      return (number, @last[number] - 1)
    }
  }

  for number in 0..slots.size {
    if @first[number] < @last[number] { return (number, @first[number]) }
  }

  none
}

// The branches that are still to be looked at.
type Pending { queue: Heap<Branch> = Heap(), overflow: List<Branch> = [], max_queued: Int }

spec fn Pending.has(self, branch: Branch) -> Bool {
  @queue.items().has(branch) or @overflow.has(branch)
}

fn Pending.push(edit self, take branch: Branch) {
  claim @has(branch)
  claim every other: Branch {
    if old @has(other) { @has(other) }
  }

  if @queue.size < @max_queued {
    @queue.push(branch, is_more_promising)
  } else {
    @overflow.push(branch)
  }
}

fn Pending.pop(edit self) -> Branch? {
  claim every other: Branch {
    if old @has(other) { @has(other) or result == other }
  }

  if @overflow.is_empty() { @queue.pop(is_more_promising) } else { @overflow.pop() }
}

pub type Search {
  fitting: Fitting,
  slots: List<Slot>,
  bounds: Bounds,
  pending: Pending,
  pub readonly best: Shortlist,
}
  claim every set in @best.sets { sets.is_true_of(set, @fitting) }
  // No set is lost: the list accounts for it, or its branch is still waiting.
  claim every picks: List<Int> {
    if are_picks(@slots, picks)
        and sets.try_out(@fitting, @slots, picks) is some(set)
        and is_estimated_fairly(@slots, @bounds, picks, set) {
      @best.accounts_for(set)
        or any branch: Branch { @pending.has(branch) and branch.has(@slots, picks, set) }
    }
  }

pub fn Search.new(
  take fitting: Fitting,
  plates: [Plate],
  max_queued: Int = usual_max_queued,
) -> Search {
  claim identical(result.fitting, fitting) and result.slots == sets.slots_of(fitting, plates)

  slots = sets.slots_of(fitting, plates)
  var pending = Pending { max_queued }
  pending.push(Branch(slots, slots.map(_ => 0), slots.map(slot => slot.options.size - 1)))
  Search { bounds: Bounds(fitting, slots), fitting, slots, pending, best: Shortlist() }
}

pub fn Search.is_finished(self) -> Bool {
  // A finished search has missed no better set.
  claim if result {
    every picks: List<Int> {
      if are_picks(@slots, picks)
          and sets.try_out(@fitting, @slots, picks) is some(set)
          and is_estimated_fairly(@slots, @bounds, picks, set) {
        @best.accounts_for(set)
      }
    }
  }

  @pending.queue.is_empty() and @pending.overflow.is_empty()
}

// Goes on for about as long as it takes to split `effort` branches.
pub fn Search.advance(edit self, effort: Int) {
  claim identical(@fitting, old @fitting) and @slots == old @slots

  var spent = 0
  while spent < effort and not @is_finished() { spent += @step() }
}

// Deals with one branch, and returns the effort that it took.
fn Search.step(edit self) -> Int {
  branch = @pending.pop() else return 1
  if @best.shuts_out(branch.least) or @bounds.rule_out(branch.first, branch.last) { return 1 }

  (number, middle) = branch.fork(@slots) else {
    if sets.try_out(@fitting, @slots, branch.first) is some(set) { @best.consider(set) }
    return effort_to_judge
  }

  var (worse_first, better_last) = (copy branch.first, copy branch.last)
  (worse_first[number], better_last[number]) = (middle + 1, middle)
  @pending.push(Branch(@slots, worse_first, branch.last))
  @pending.push(Branch { ..branch, last: better_last })
  1
}
