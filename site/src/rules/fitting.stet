// A design, the plates that have been accepted for it, and the revised lens that they give.
import ./curve { Curve, curves_of }
import ./design { Design, PlateRadius, Surface }
import ./limits
import ./paraxial
import ./refocus

// One plate, for the surfaces at these positions.
pub data Substitution { surfaces: List<Int>, radius: PlateRadius }

// Plates for several free curves at once, each under its curve's drawn radius.
pub type PlateSet = Map<PlateRadius, PlateRadius>

// The plate that each surface has accepted, or none for one that's free or flat.
pub type Accepted = List<PlateRadius?>

// The revised lens depends only on the other two fields, so the order in which plates were accepted
// makes no difference, and no error builds up.
pub type Fitting {
  pub readonly design: Design,
  pub readonly accepted: Accepted,
  pub readonly revised: List<Surface>,
}
  claim suits(@design, @accepted)
  claim is_revision(@design, @accepted, @revised)
  claim every at, drawn in @design.surfaces {
    if @accepted[at] is none { refocus.is_near(drawn.radius, @revised[at].radius) }
  }

spec fn is_revision(design: Design, accepted: Accepted, revised: [Surface]) -> Bool {
  drawn = design.surfaces
  revised.size == drawn.size
    and accepted.size == drawn.size
    // An accepted surface has exactly its plate's radius.
    and every at in 0..drawn.size {
      if accepted[at] is some(plate) { revised[at].radius == plate or revised[at].radius == -plate }
    }
    // Only radii change. No surface turns inside out, and a flat stays flat.
    and every at in 0..drawn.size {
      revised[at] == Surface { ..drawn[at], radius: revised[at].radius }
        and (revised[at].radius > 0) == (drawn[at].radius > 0)
        and (revised[at].radius < 0) == (drawn[at].radius < 0)
    }
    // Refocusing never makes two plates out of one.
    and every a in 0..drawn.size {
      every b in 0..drawn.size {
        if accepted[a] is none
            and accepted[b] is none
            and drawn[a].plate_radius() == drawn[b].plate_radius() {
          revised[a].plate_radius() == revised[b].plate_radius()
        }
      }
    }
}

// There's an entry for each surface, and no flat has a plate.
pub fn suits(design: Design, accepted: Accepted) -> Bool {
  if accepted.size != design.surfaces.size { return false }
  for at, plate in accepted {
    if plate is not none and design.surfaces[at].is_flat() { return false }
  }

  true
}

pub fn Fitting.new(take design: Design) -> Fitting {
  claim result.design == design and result.accepted.all(plate => plate is none)

  accepted: Accepted = List.filled(design.surfaces.size, none)
  Fitting.of(design, accepted)
}

pub fn Fitting.of(take design: Design, take accepted: Accepted) -> Fitting {
  proved require suits(design, accepted)
  claim result.design == design and result.accepted == accepted

  drawn = design.surfaces
  on_plates = List.filled_by(drawn.size, at => ground(drawn[at], accepted[at]))
  radii = refocus.new_radii(on_plates, without_plates(accepted), paraxial.power(drawn))
  revised = List.filled_by(drawn.size, at => revise(drawn[at], accepted[at], radii))
  Fitting { design, accepted, revised }
}

fn ground(surface: Surface, plate: PlateRadius?) -> Surface {
  if plate is some(radius) { surface.ground_to(radius) } else { surface }
}

fn revise(
  drawn: Surface,
  plate: PlateRadius?,
  new_radii: Map<PlateRadius, PlateRadius>,
) -> Surface {
  if plate is some(radius) { return drawn.ground_to(radius) }
  radius = drawn.plate_radius() else return drawn
  proposed = new_radii.get(radius) else panic("every free curve is refocused")
  drawn.ground_to(refocus.kept_near(radius, proposed))
}

fn without_plates(accepted: Accepted) -> List<Int> {
  var positions = List<Int>()
  for at, plate in accepted {
    if plate is none { positions.push(at) }
  }

  positions
}

// A free surface is a curved one that has no plate yet.
pub fn Fitting.is_free(self, at: Int) -> Bool {
  0 <= at < @accepted.size and @accepted[at] is none and not @design.surfaces[at].is_flat()
}

pub fn Fitting.free_surfaces(self) -> List<Int> {
  claim every at: Int { result.has(at) == @is_free(at) }

  var found = List<Int>()
  for at in 0..@accepted.size {
    if @is_free(at) { found.push(at) }
  }

  found
}

// The free surfaces, grouped by their radii in `lens`, which is the drawn lens or the revised one.
// A curve's place in the list is that of its first surface, even if that one isn't free.
pub fn Fitting.free_curves(self, lens: [Surface]) -> List<Curve> {
  curves_of(lens)
    .map(curve => Curve { ..curve, surfaces: curve.surfaces.filter(at => @is_free(at)) })
    .filter(curve => not curve.surfaces.is_empty())
}

pub fn Fitting.has_free_surface(self) -> Bool { not @free_surfaces().is_empty() }

pub fn Fitting.breaches(self) -> List<limits.Breach> { limits.breaches(@design, @revised) }

pub fn Fitting.can_take(self, substitution: Substitution) -> Bool {
  substitution.surfaces.all(at => @is_free(at))
}

// The fitting that a substitution would lead to, whether or not that's within the limits.
pub fn Fitting.after(self, substitution: Substitution) -> Fitting {
  require @can_take(substitution)
  claim is_step(self, substitution, result)

  accepted: Accepted = List.filled_by(@accepted.size, at => {
    if substitution.surfaces.has(at) { some(substitution.radius) } else { @accepted[at] }
  })

  Fitting.of(@design, accepted)
}

// The substitution's surfaces have its plate, and every other has the plate that it had, or none.
pub spec fn is_step(before: Fitting, substitution: Substitution, after: Fitting) -> Bool {
  after.design == before.design and every at in 0..before.accepted.size {
    after.accepted[at]
      == if substitution.surfaces.has(at) { some(substitution.radius) } else { before.accepted[at] }
  }
}

// Returns false if one of the surfaces isn't free, or if the lens would be outside its limits.
pub fn Fitting.accept(edit self, substitution: Substitution) -> Bool {
  claim result
    == (old @can_take(substitution)
      and limits.is_within(old @design, (old self).after(substitution).revised))
  claim if result { is_step(old self, substitution, self) } else { identical(self, old self) }
  claim if result { identical(self, (old self).after(substitution)) }

  // These are the two harms: a lens that's out of limits, and a settled surface that has moved.
  claim if result { limits.is_within(@design, @revised) }
  claim every at, plate in old @accepted {
    if plate is not none { @revised[at].radius == old @revised[at].radius }
  }

  if not @can_take(substitution) { return false }
  next = @after(substitution)
  if not next.breaches().is_empty() { return false }
  self = next
  true
}

// The fitting that a set of plates would lead to, whether or not that's within the limits.
pub fn Fitting.after_set(self, plates: PlateSet) -> Fitting {
  claim result.design == @design
  claim every at, drawn in @design.surfaces {
    result.accepted[at] == if @is_free(at) { plates.get(drawn.radius.abs()) } else { @accepted[at] }
  }

  accepted: Accepted = List.filled_by(@accepted.size, at => {
    if @is_free(at) { plates.get(@design.surfaces[at].radius.abs()) } else { @accepted[at] }
  })

  Fitting.of(@design, accepted)
}

// Returns false if the lens would be outside its limits once it had all of the plates.
pub fn Fitting.accept_set(edit self, plates: PlateSet) -> Bool {
  claim result == limits.is_within(old @design, (old self).after_set(plates).revised)
  claim if result {
    identical(self, (old self).after_set(plates))
  } else {
    identical(self, old self)
  }

  // The harms are those of accepting one plate.
  claim if result { limits.is_within(@design, @revised) }
  claim every at, plate in old @accepted {
    if plate is not none {
      @accepted[at] == plate and @revised[at].radius == old @revised[at].radius
    }
  }

  next = @after_set(plates)
  if not next.breaches().is_empty() { return false }
  self = next
  true
}

pub fn Fitting.can_hold(self) -> Bool {
  claim result
    == ((any at in 0..@accepted.size { @is_free(at) }) and limits.is_within(@design, @revised))

  @has_free_surface() and @breaches().is_empty()
}

// Accepts every free curve at the radius that it has. Returns false if that can't be done, or if
// the lens is no longer the one that was `shown`.
pub fn Fitting.hold(edit self, shown: [Surface]) -> Bool {
  claim result == (old @can_hold() and old @revised == shown)
  claim if result {
    every at: Int { not @is_free(at) }
  } else {
    identical(self, old self)
  }

  claim @design == old @design
  claim every at, plate in old @accepted {
    if plate is not none { @accepted[at] == plate }
  }

  // The harm is a radius that moves, now or when the saved job is opened.
  claim @revised == old @revised
  claim if @plan().open() returns reopened {
    if result { reopened.revised == shown }
  }

  if not @can_hold() or @revised != shown { return false }
  @accepted = @revised.map(surface => surface.plate_radius())
  true
}

// Lets a surface go back to being adjusted.
pub fn Fitting.release(edit self, surface: Int) {
  claim @design == old @design
  claim every at, plate in old @accepted {
    @accepted[at] == if at == surface { none } else { plate }
  }

  accepted: Accepted =
    List.filled_by(@accepted.size, at => if at == surface { none } else { @accepted[at] })
  self = Fitting.of(@design, accepted)
}

// What's kept of a fitting. The revised lens is worked out again, so it can't disagree with its
// plates, and refocusing is no part of the saved format.
pub type Plan { pub readonly design: Design, pub readonly accepted: Accepted }
  claim suits(@design, @accepted)

pub fn Fitting.plan(self) -> Plan {
  claim result.design == @design and result.accepted == @accepted

  Plan { design: @design, accepted: @accepted }
}

pub fn Plan.open(self) -> Fitting {
  claim result.design == @design and result.accepted == @accepted

  Fitting.of(@design, @accepted)
}

pub data Saved { design: Design, accepted: Accepted }

pub Plan is StandIn {
  fn stand_in(self) -> Saved { Saved { design: @design, accepted: @accepted } }

  fn from_stand_in(take saved: Saved) -> Plan? {
    claim (result is none) == not suits(saved.design, saved.accepted)
    claim if result is some(loaded) { loaded.stand_in() == saved }

    if not suits(saved.design, saved.accepted) { return none }
    Plan { design: saved.design, accepted: saved.accepted }
  }
}
