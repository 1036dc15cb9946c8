// Classic lenses, and a rack of plates, to try the page with.
import ./design { Design, Limits, Surface }
import ./glasses
import ./rack { Plate, Rack }

pub const triplet = Design {
  name: "Cooke triplet",
  surfaces: [
    Surface { radius: 22.014, thickness: 3.259, glass: glasses.n_sk16, diameter: 17 },
    Surface { radius: -435.76, thickness: 6.008, diameter: 17 },
    Surface { radius: -22.213, thickness: 1, glass: glasses.f2, diameter: 11 },
    Surface { radius: 20.292, thickness: 4.75, diameter: 11 },
    Surface { radius: 79.684, thickness: 2.952, glass: glasses.n_sk16, diameter: 13 },
    Surface { radius: -18.395, thickness: 0, diameter: 13 },
  ],
  beam: 10,
  field_angle: 20,
  pupil: 11.5,
  limits: Limits { focal_tolerance: 0.5, min_edge: 1.45 },
}

pub const achromat = Design {
  name: "Cemented achromat",
  surfaces: [
    Surface { radius: 62.8, thickness: 4, glass: glasses.n_bk7, diameter: 25.4 },
    Surface { radius: -45.7, thickness: 2.5, glass: glasses.sf5, diameter: 25.4 },
    Surface { radius: -128.2, thickness: 0, diameter: 25.4 },
  ],
  beam: 22,
  limits: Limits { focal_tolerance: 1, min_edge: 0.85 },
}

pub const symmetric = Design {
  name: "Symmetrical eyepiece",
  surfaces: [
    Surface { radius: 112.6, thickness: 2, glass: glasses.sf5, diameter: 24 },
    Surface { radius: 27.35, thickness: 7, glass: glasses.n_bk7, diameter: 24 },
    Surface { radius: -38.9, thickness: 0.5, diameter: 24 },
    Surface { radius: 38.9, thickness: 7, glass: glasses.n_bk7, diameter: 24 },
    Surface { radius: -27.35, thickness: 2, glass: glasses.sf5, diameter: 24 },
    Surface { radius: -112.6, thickness: 0, diameter: 24 },
  ],
  beam: 8,
  limits: Limits { focal_tolerance: 1, min_edge: 2.2, max_edge: 4.5 },
}

pub const double_gauss = Design {
  name: "Double Gauss",
  surfaces: [
    Surface { radius: 54.153, thickness: 8.747, glass: glasses.n_sk2, diameter: 56 },
    Surface { radius: 152.522, thickness: 0.5, diameter: 56 },
    Surface { radius: 35.951, thickness: 14, glass: glasses.n_sk16, diameter: 48 },
    Surface { radius: 0, thickness: 3.777, glass: glasses.f5, diameter: 48 },
    Surface { radius: 22.27, thickness: 26.681, diameter: 30 },
    Surface { radius: -25.685, thickness: 3.777, glass: glasses.f5, diameter: 27 },
    Surface { radius: 0, thickness: 10.834, glass: glasses.n_sk16, diameter: 38 },
    Surface { radius: -36.98, thickness: 0.5, diameter: 38 },
    Surface { radius: 196.417, thickness: 6.858, glass: glasses.n_sk16, diameter: 43 },
    Surface { radius: -67.148, thickness: 0, diameter: 43 },
  ],
  beam: 33.3,
  field_angle: 14,
  pupil: 58.9,
  limits: Limits { focal_tolerance: 0.5, min_edge: 2 },
}

pub const designs: List<Design> = [triplet, achromat, symmetric, double_gauss]

// An invented workshop, many of whose plates were made to inch sizes.
pub const plates: Rack = [
  Plate { name: "A1", radius: 12.7 },
  Plate { name: "A2", radius: 14.02 },
  Plate { name: "A3", radius: 15.24 },
  Plate { name: "A4", radius: 16.51 },
  Plate { name: "A5", radius: 17.78 },
  Plate { name: "A6", radius: 18.288 },
  Plate { name: "A7", radius: 19.05 },
  Plate { name: "A8", radius: 20.32 },
  Plate { name: "A9", radius: 21.43 },
  Plate { name: "A10", radius: 22.86 },
  Plate { name: "A11", radius: 24.13 },
  Plate { name: "A12", radius: 25.4 },
  Plate { name: "A13", radius: 26.67 },
  Plate { name: "A14", radius: 27.18 },
  Plate { name: "A15", radius: 28.575 },
  Plate { name: "B1", radius: 30.48 },
  Plate { name: "B2", radius: 32.26 },
  Plate { name: "B3", radius: 34.29 },
  Plate { name: "B4", radius: 35.56 },
  Plate { name: "B5", radius: 36.83 },
  Plate { name: "B6", radius: 38.1 },
  Plate { name: "B7", radius: 39.37 },
  Plate { name: "B8", radius: 41.91 },
  Plate { name: "B9", radius: 44.45 },
  Plate { name: "B10", radius: 46.23 },
  Plate { name: "B11", radius: 48.26 },
  Plate { name: "B12", radius: 50.8 },
  Plate { name: "B13", radius: 53.34 },
  Plate { name: "B14", radius: 57.15 },
  Plate { name: "C1", radius: 60.96 },
  Plate { name: "C2", radius: 63.5 },
  Plate { name: "C3", radius: 66.04 },
  Plate { name: "C4", radius: 69.85 },
  Plate { name: "C5", radius: 76.2 },
  Plate { name: "C6", radius: 81.28 },
  Plate { name: "C7", radius: 88.9 },
  Plate { name: "C8", radius: 95.25 },
  Plate { name: "C9", radius: 101.6 },
  Plate { name: "C10", radius: 110.49 },
  Plate { name: "C11", radius: 119.38 },
  Plate { name: "C12", radius: 127 },
  Plate { name: "D1", radius: 139.7 },
  Plate { name: "D2", radius: 152.4 },
  Plate { name: "D3", radius: 177.8 },
  Plate { name: "D4", radius: 203.2 },
  Plate { name: "D5", radius: 254 },
  Plate { name: "D6", radius: 304.8 },
  Plate { name: "D7", radius: 381 },
  Plate { name: "D8", radius: 457.2 },
  Plate { name: "D9", radius: 609.6 },
]
