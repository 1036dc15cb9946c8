// Traces real rays by Snell's law. They show what the rays near the axis can't: how sharp the focus
// is, on the axis and off it.
import ./design { Design, Surface }

// `z` runs along the axis from the first surface, `y` is the height above it, and `x` is sideways.
pub data Point { z: F64, y: F64, x: F64 = 0.0 }

// `along`, `up` and `across` are how far the ray goes in z, y and x for each millimetre of its
// path.
pub data Ray { from: Point, along: F64 = 1.0, up: F64 = 0.0, across: F64 = 0.0 }

// Where a ray met each surface, and how it left the last. It has no `exit` if it was lost inside.
pub data Trace { hits: List<Point>, exit: Ray? }

pub fn Ray.height_at(self, z: F64) -> F64 { @from.y + (z - @from.z) * @up / @along }

fn Ray.point_at(self, z: F64) -> Point {
  Point { z, y: @height_at(z), x: @from.x + (z - @from.z) * @across / @along }
}

// A surface as a ray meets it. `ratio` is the index in front of it over the index behind.
data Face { vertex: F64, curvature: F64, ratio: F64, rim: F64 }

fn faces_of(surfaces: [Surface]) -> List<Face> {
  var faces = List<Face>(), vertex = 0.0, index = 1.0
  for surface in surfaces {
    faces.push(Face {
      vertex,
      curvature: surface.curvature(),
      ratio: index / surface.index_after(),
      rim: surface.semi_diameter(),
    })

    vertex += F64(surface.thickness)
    index = surface.index_after()
  }

  faces
}

fn parallel_ray(height: F64) -> Ray { Ray { from: Point { z: 0.0, y: height } } }

// Follows a ray that enters parallel to the axis.
pub fn follow(surfaces: [Surface], height: F64) -> Trace {
  var ray = parallel_ray(height), hits = List<Point>()
  for face in faces_of(surfaces) {
    ray = refract(ray, face) else return Trace { hits, exit: none }
    hits.push(ray.from)
  }

  Trace { hits, exit: ray }
}

fn exit_of(faces: [Face], take entry: Ray) -> Ray? {
  var ray = entry
  for face in faces { ray = try refract(ray, face) }

  ray
}

// Returns none if the ray misses the surface, or is reflected from it.
fn refract(ray: Ray, face: Face) -> Ray? {
  (curvature, ratio, start) = (face.curvature, face.ratio, ray.point_at(face.vertex))
  gap = curvature * (start.y * start.y + start.x * start.x)
  lean = ray.along - curvature * (ray.up * start.y + ray.across * start.x)
  cosine_in = try root(lean * lean - curvature * gap)
  distance = gap / (lean + cosine_in)
  (y, x) = (start.y + distance * ray.up, start.x + distance * ray.across)
  if not ((y * y + x * x).sqrt() <= face.rim + 1e-9) { return none }

  depth = distance * ray.along
  cosine_out = try root(1.0 - ratio * ratio * (1.0 - cosine_in * cosine_in))
  bend = cosine_out - ratio * cosine_in
  along = ratio * ray.along + bend * (1.0 - curvature * depth)
  if not (along > 0.0) { return none }
  Ray {
    from: Point { z: face.vertex + depth, y, x },
    along,
    up: ratio * ray.up - bend * curvature * y,
    across: ratio * ray.across - bend * curvature * x,
  }
}

fn root(square: F64) -> F64? {
  if square >= 0.0 { square.sqrt() } else { none }
}

// The plane on which the axial spot is smallest, and its size there.
data Focus { z: F64, blur: F64 }

// The root-mean-square radius of the spot where it's smallest, in micrometres. It's none if the
// whole beam doesn't get through the lens.
pub fn blur(surfaces: [Surface], beam: F64) -> F64? { best_focus(faces_of(surfaces), beam)?.blur }

fn best_focus(faces: [Face], beam: F64) -> Focus? {
  _ = try exit_of(faces, parallel_ray(beam / 2.0))

  // Each ray stands for a ring of the beam, and the rings have equal areas.
  rings = 32
  var lines = List<(F64, F64)>()
  for ring in 0..rings {
    ray = try exit_of(faces, parallel_ray(beam / 2.0 * ((F64(ring) + 0.5) / F64(rings)).sqrt()))
    lines.push((ray.height_at(0.0), ray.up / ray.along))
  }

  z = -lines.sum(((height, slope)) => height * slope) / lines.sum(((_, slope)) => slope * slope)
  spread = lines.sum(((height, slope)) => (height + slope * z).powi(2))
  if not spread.is_finite() { return none }
  Focus { z, blur: 1000.0 * (spread / F64(rings)).sqrt() }
}

// Where a ray crosses a pupil of radius 1, and how much of the light it stands for.
data Sample { y: F64, x: F64, weight: F64 }

// Gauss's six points: the share of the pupil's area that's inside each ring, and its weight.
const gauss_rings = [
  (0.033765242898424, 0.085662246189585),
  (0.169395306766868, 0.180380786524069),
  (0.380690406958402, 0.233956967286346),
  (0.619309593041598, 0.233956967286346),
  (0.830604693233132, 0.180380786524069),
  (0.966234757101576, 0.085662246189585),
]

const usual_samples = spread_over_pupil(1, 8)
const fine_samples = spread_over_pupil(8, 32)

// These cover one side of the pupil, since the other is its mirror image. Each band has six rings.
fn spread_over_pupil(bands: Int, arms: Int) -> List<Sample> {
  step = F64(180).to_radians() / F64(arms)

  // The rays at the pupil's edge weigh nothing, but they're the first to be lost.
  var samples = List.filled_by(arms + 1, arm => sample_at(1.0, step * F64(arm), 0.0))
  for band in 0..bands {
    for (area, weight) in gauss_rings {
      radius = ((F64(band) + area) / F64(bands)).sqrt()
      for arm in 0..arms {
        samples.push(sample_at(radius, step * (F64(arm) + 0.5), weight / F64(bands * arms)))
      }
    }
  }

  samples
}

fn sample_at(radius: F64, angle: F64, weight: F64) -> Sample {
  Sample { y: radius * angle.cos(), x: radius * angle.sin(), weight }
}

// The root-mean-square radius of the spot at the design's field angle, about its own centre and on
// the plane of the axial focus, in micrometres. It's none if there's no angle, or a ray is lost.
pub fn field_blur(design: Design, surfaces: [Surface]) -> F64? {
  angle = F64(try design.field_angle).to_radians()
  var faces = faces_of(surfaces)
  focus = try best_focus(faces, F64(design.beam))
  for edit face in faces { face.rim = F64.infinity() }

  var exits = try field_exits(faces, design, angle, usual_samples)

  // A ray that leaves nearly along the plane lands far from its neighbours, so it takes more.
  cosines = exits.map(((ray, _)) => ray.along)
  if (try cosines.min()) < 0.7 * (try cosines.max()) {
    exits = try field_exits(faces, design, angle, fine_samples)
  }

  spot = exits.map(((ray, weight)) => {
    hit = ray.point_at(focus.z)
    Sample { y: hit.y, x: hit.x, weight }
  })

  centre = spot.sum(hit => hit.weight * hit.y)
  spread = spot.sum(hit => hit.weight * ((hit.y - centre).powi(2) + hit.x * hit.x))
  if spread.is_finite() { 1000.0 * spread.sqrt() } else { none }
}

// How each sample's ray leaves the lens, with its weight.
fn field_exits(faces: [Face], design: Design, angle: F64, samples: [Sample]) -> List<(Ray, F64)>? {
  (radius, z, along, up) = (F64(design.beam) / 2.0, F64(design.pupil), angle.cos(), angle.sin())
  var exits = List<(Ray, F64)>()
  for sample in samples {
    entry = Ray { from: Point { z, y: radius * sample.y, x: radius * sample.x }, along, up }
    exits.push((try exit_of(faces, entry), sample.weight))
  }

  exits
}
