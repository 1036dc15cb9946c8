// Traces real rays by Snell's law. They show what the rays near the axis can't: how sharp the focus
// is. Nothing here decides whether a plate is acceptable.
import ./design { Surface }
import ./shape

// `z` runs along the axis from the first surface, and `y` is the height above it.
pub data Point { z: F64, y: F64 }

// `along` and `up` are the cosine and the sine of the ray's angle to the axis.
pub data Ray { from: Point, along: F64 = 1.0, up: F64 = 0.0 }

// Where a ray met each surface, and how it left the last. It has no `exit` if it was lost inside.
pub data Trace { hits: List<Point>, exit: Ray? }

pub fn Ray.height_at(self, z: F64) -> F64 { @from.y + (z - @from.z) * @up / @along }

// Follows a ray that enters parallel to the axis.
pub fn follow(surfaces: [Surface], height: F64) -> Trace {
  var ray = Ray { from: Point { z: 0.0, y: height } }, hits = List<Point>(), index = 1.0
  for at, surface in surfaces {
    ray = refract(ray, surface, shape.vertex(surfaces, at), index)
      else return Trace { hits, exit: none }
    hits.push(ray.from)
    index = surface.index_after()
  }

  Trace { hits, exit: ray }
}

// Returns none if the ray misses the surface, or is reflected from it.
fn refract(ray: Ray, surface: Surface, vertex: F64, index: F64) -> Ray? {
  curvature = surface.curvature()
  height = ray.height_at(vertex)
  lean = ray.along - curvature * ray.up * height
  cosine_in = try root(lean * lean - curvature * curvature * height * height)
  distance = curvature * height * height / (lean + cosine_in)
  (depth, y) = (distance * ray.along, height + distance * ray.up)
  if not (y.abs() <= surface.semi_diameter() + 1e-9) { return none }

  ratio = index / surface.index_after()
  cosine_out = try root(1.0 - ratio * ratio * (1.0 - cosine_in * cosine_in))
  bend = cosine_out - ratio * cosine_in
  along = ratio * ray.along + bend * (1.0 - curvature * depth)
  if not (along > 0.0) { return none }
  Ray { from: Point { z: vertex + depth, y }, along, up: ratio * ray.up - bend * curvature * y }
}

fn root(square: F64) -> F64? {
  if square >= 0.0 { square.sqrt() } else { none }
}

// The root-mean-square radius of the spot where it's smallest, in micrometres. It's none if the
// whole beam doesn't get through the lens.
pub fn blur(surfaces: [Surface], beam: F64) -> F64? {
  _ = try follow(surfaces, beam / 2.0).exit

  // Each ray stands for a ring of the beam, and the rings have equal areas.
  rings = 32
  var lines = List<(F64, F64)>()
  for ring in 0..rings {
    ray = try follow(surfaces, beam / 2.0 * ((F64(ring) + 0.5) / F64(rings)).sqrt()).exit
    lines.push((ray.height_at(0.0), ray.up / ray.along))
  }

  best_focus =
    -lines.sum(((height, slope)) => height * slope) / lines.sum(((_, slope)) => slope * slope)
  spread = lines.sum(((height, slope)) => (height + slope * best_focus).powi(2))
  if spread.is_finite() { 1000.0 * (spread / F64(rings)).sqrt() } else { none }
}
