// A slow model of the two blurs, written from README.md. It shares no optics with the page, and
// must not: it meets each sphere from its centre, and spreads many equal rays over the whole pupil.
import ./design { Design, Surface }

data Vector { x: F64, y: F64, z: F64 }

fn Vector.plus(self, times: F64, other: Vector) -> Vector {
  Vector { x: @x + times * other.x, y: @y + times * other.y, z: @z + times * other.z }
}

fn Vector.dot(self, other: Vector) -> F64 { @x * other.x + @y * other.y + @z * other.z }

const origin = Vector { x: 0.0, y: 0.0, z: 0.0 }
const axis = Vector { x: 0.0, y: 0.0, z: 1.0 }

data Line { point: Vector, heading: Vector }

fn Line.on_plane(self, z: F64) -> Vector { @point.plus((z - @point.z) / @heading.z, @heading) }

fn leave(lens: [Surface], entry: Line, has_rims: Bool) -> Line? {
  var (point, heading) = (entry.point, entry.heading)
  var vertex = 0.0, before = 1.0
  for surface in lens {
    var normal = axis
    if surface.radius == 0 {
      point = Line { point, heading }.on_plane(vertex)
    } else {
      radius = F64(surface.radius)
      offset = point.plus(-(vertex + radius), axis)
      nearest = -offset.dot(heading)
      half_chord = (radius * radius - offset.dot(offset) + nearest * nearest).sqrt()
      if half_chord.is_nan() { return none }
      point = point.plus(nearest - radius.sign() * half_chord, heading)
      normal = origin.plus(-1.0 / radius, point.plus(-(vertex + radius), axis))
    }

    if has_rims and point.x.hypot(point.y) > F64(surface.diameter) / 2.0 + 1e-9 { return none }

    // Snell's law scales the part of the heading that lies along the surface.
    after = if surface.glass is some(glass) { F64(glass.index) } else { 1.0 }
    sideways = origin.plus(before / after, heading.plus(-heading.dot(normal), normal))
    if sideways.dot(sideways) > 1.0 { return none }
    heading = sideways.plus((1.0 - sideways.dot(sideways)).sqrt(), normal)
    if heading.z <= 0.0 { return none }
    (vertex, before) = (vertex + F64(surface.thickness), after)
  }

  Line { point, heading }
}

// The rays that leave the lens, from rings of equal area. The pupil's edge has to get through too.
fn beam(drawn: Design, lens: [Surface], degrees: F64, rings: Int, arms: Int) -> List<Line>? {
  heading = Vector { x: 0.0, y: degrees.to_radians().sin(), z: degrees.to_radians().cos() }
  var lines = List<Line>()
  for ring in 0..=rings {
    radius = F64(drawn.beam) / 2.0 * min(1.0, (F64(ring) + 0.5) / F64(rings)).sqrt()
    for arm in 0..arms {
      turn = F64(360 * arm / arms).to_radians()
      point = Vector { x: radius * turn.sin(), y: radius * turn.cos(), z: F64(drawn.pupil) }
      line = try leave(lens, Line { point, heading }, degrees == 0.0)
      if ring < rings { lines.push(line) }
    }
  }

  lines
}

fn spot_size(lines: [Line], z: F64) -> F64 {
  hits = lines.map(line => line.on_plane(z))
  count = F64(hits.size)
  (x, y) = (hits.sum(hit => hit.x) / count, hits.sum(hit => hit.y) / count)
  1000.0 * (hits.sum(hit => (hit.x - x).powi(2) + (hit.y - y).powi(2)) / count).sqrt()
}

// The square of a spot's size is a parabola in z, so three planes give its lowest point.
fn best_plane(lines: [Line]) -> F64 {
  [before, at, after] = [-1000.0, 0.0, 1000.0].map(z => spot_size(lines, z).powi(2))
    else panic("there are three planes")
  1000.0 * (before - after) / (2.0 * (before - 2.0 * at + after))
}

pub fn blur(drawn: Design, lens: [Surface]) -> F64? {
  lines = try beam(drawn, lens, 0.0, 200, 2)
  spot_size(lines, best_plane(lines))
}

pub fn field_blur(drawn: Design, lens: [Surface]) -> F64? {
  plane = best_plane(try beam(drawn, lens, 0.0, 200, 2))
  spot_size(try beam(drawn, lens, F64(try drawn.field_angle), 200, 60), plane)
}
