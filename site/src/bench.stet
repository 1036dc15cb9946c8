// The job on the bench: a design that's being fitted, and the shop's plates. It's saved in the
// browser, and other files can change it only by calling the functions here.
import json { Json }
import storage
import extra/undo
import ./rules/fitting { Fitting, Plan, Substitution }
import ./rules/offers
import ./rules/order
import ./rules/rack { Rack }
import ./rules/samples
import ./rules/scaling
import ./rules/sets { WholeSet }

data Job is Json { fitting: Plan, plates: Rack }

var history = undo.History<Job>.new(max_steps: 200)

// Undo would erase another tab's work, so it's forgotten when that tab saves.
live store = storage.slot("job", first_job(), on.outside_change: @history.clear())

pub live current = @store.value.fitting.open()
pub live plates = @store.value.plates
pub live ranked = offers.ranked(@current, @plates)
pub live is_unreadable = @store.is_unreadable
pub live can_undo = @history.can_undo()
pub live can_redo = @history.can_redo()

fn first_job() -> Job {
  Job { fitting: Fitting(samples.triplet).plan(), plates: samples.plates }
}

// Changes the newest saved job, as one step to undo. Returns false if nothing changed.
fn change(make_change: pure fn(edit Job)) -> ignorable Bool {
  before = @store.change(job => {
    original = copy job
    make_change(edit job)
    if job == original { none } else { some(original) }
  })

  @history.record(before else return false)
  true
}

fn refit(make_change: pure fn(edit Fitting)) -> ignorable Bool {
  change(job => {
    var lens = job.fitting.open()
    make_change(edit lens)
    job.fitting = lens.plan()
  })
}

// Returns false if the substitution isn't acceptable, or wouldn't leave `count` plates to make.
// Another tab may have changed either since it was offered.
pub fn accept(substitution: Substitution, count: Int) -> Bool {
  change(job => {
    var lens = job.fitting.open()
    if lens.accept(substitution) and order.to_make(lens.revised, job.plates).size == count {
      job.fitting = lens.plan()
    }
  })
}

// Returns false if another tab has changed the job since the set was found.
pub fn accept_set(set: WholeSet) -> Bool {
  shown = copy @store.value
  change(job => {
    var lens = job.fitting.open()
    if job == shown and lens.accept_set(set.plates) and lens == set.outcome {
      job.fitting = lens.plan()
    }
  })
}

// Returns false if the radii can't be held, or if another tab has moved them from those shown here.
pub fn hold() -> Bool {
  shown = copy @current.revised
  refit(lens => _ = lens.hold(shown))
}

// Returns false if the scale is refused, or if another tab has changed the lens that's shown here.
pub fn scale(focal_length: Str) -> Bool {
  shown = copy @current
  scaled = scaling.scale(shown, focal_length) catch _ { return false }
  refit(lens => if lens == shown { lens = copy scaled.lens })
  @current == scaled.lens
}

pub fn release(surface: Int) { refit(lens => lens.release(surface)) }

pub fn release_all() { refit(lens => lens = Fitting(lens.design)) }

pub fn put_on_bench(lens: Fitting) { change(job => job.fitting = lens.plan()) }

pub fn set_plates(rack: Rack) { change(job => job.plates = copy rack) }

pub fn undo() {
  var job = copy @store.value
  if @history.undo(edit job) { @store.set(job) }
}

pub fn redo() {
  var job = copy @store.value
  if @history.redo(edit job) { @store.set(job) }
}
