// The test plates that the shop already has.
import ./design { PlateRadius }

pub data Plate { name: Text, radius: PlateRadius }

pub type Rack = List<Plate>

// If the shop has two plates of one radius, this is the first.
pub fn find(rack: [Plate], radius: PlateRadius) -> Plate? {
  claim (result is none) == every plate in rack { plate.radius != radius }
  claim if result is some(plate) { rack.has(plate) and plate.radius == radius }

  rack.first_where(plate => plate.radius == radius)
}

pub fn stocks(rack: [Plate], radius: PlateRadius) -> Bool { find(rack, radius) is not none }

// A new plate that has been `accepted` is as good as one on the rack.
pub fn available_radii(rack: [Plate], accepted: [PlateRadius?]) -> Set<PlateRadius> {
  Set.of(rack.map(plate => plate.radius) + accepted.filter_map(plate => plate))
}

// Up to `count` radii from each side of one. An exact match counts as larger.
pub fn nearest(sorted_radii: [PlateRadius], radius: PlateRadius, count: Int) -> List<PlateRadius> {
  middle = sorted_radii.partition_point(other => other < radius)
  sorted_radii[max(0, middle - count)..min(sorted_radii.size, middle + count)]
}
