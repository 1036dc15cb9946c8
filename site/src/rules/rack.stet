// The test plates that the shop already has.
import ./design { PlateRadius }

pub data Plate { name: Text, radius: PlateRadius }

pub type Rack = List<Plate>

// If the shop has two plates of one radius, this is the first.
pub fn find(rack: [Plate], radius: PlateRadius) -> Plate? {
  claim (result is none) == every plate in rack { plate.radius != radius }
  claim if result is some(plate) { rack.has(plate) and plate.radius == radius }

  rack.first_where(plate => plate.radius == radius)
}

pub fn stocks(rack: [Plate], radius: PlateRadius) -> Bool { find(rack, radius) is not none }
