// Classic lenses to try the page with.
import ./design { Design, Limits, Surface }
import ./glasses

pub const triplet = Design {
  name: "Cooke triplet",
  surfaces: [
    Surface { radius: 22.014, thickness: 3.259, glass: glasses.n_sk16, diameter: 17 },
    Surface { radius: -435.76, thickness: 6.008, diameter: 17 },
    Surface { radius: -22.213, thickness: 1, glass: glasses.f2, diameter: 11 },
    Surface { radius: 20.292, thickness: 4.75, diameter: 11 },
    Surface { radius: 79.684, thickness: 2.952, glass: glasses.n_sk16, diameter: 13 },
    Surface { radius: -18.395, thickness: 0, diameter: 13 },
  ],
  beam: 10,
  limits: Limits { focal_tolerance: 0.5, min_edge: 1.45 },
}

pub const achromat = Design {
  name: "Cemented achromat",
  surfaces: [
    Surface { radius: 62.8, thickness: 4, glass: glasses.n_bk7, diameter: 25.4 },
    Surface { radius: -45.7, thickness: 2.5, glass: glasses.sf5, diameter: 25.4 },
    Surface { radius: -128.2, thickness: 0, diameter: 25.4 },
  ],
  beam: 22,
  limits: Limits { focal_tolerance: 1, min_edge: 0.85 },
}

pub const symmetric = Design {
  name: "Symmetrical eyepiece",
  surfaces: [
    Surface { radius: 112.6, thickness: 2, glass: glasses.sf5, diameter: 24 },
    Surface { radius: 27.35, thickness: 7, glass: glasses.n_bk7, diameter: 24 },
    Surface { radius: -38.9, thickness: 0.5, diameter: 24 },
    Surface { radius: 38.9, thickness: 7, glass: glasses.n_bk7, diameter: 24 },
    Surface { radius: -27.35, thickness: 2, glass: glasses.sf5, diameter: 24 },
    Surface { radius: -112.6, thickness: 0, diameter: 24 },
  ],
  beam: 8,
  limits: Limits { focal_tolerance: 1, min_edge: 2.2, max_edge: 4.5 },
}

pub const double_gauss = Design {
  name: "Double Gauss",
  surfaces: [
    Surface { radius: 54.153, thickness: 8.747, glass: glasses.n_sk2, diameter: 56 },
    Surface { radius: 152.522, thickness: 0.5, diameter: 56 },
    Surface { radius: 35.951, thickness: 14, glass: glasses.n_sk16, diameter: 48 },
    Surface { radius: 0, thickness: 3.777, glass: glasses.f5, diameter: 48 },
    Surface { radius: 22.27, thickness: 26.681, diameter: 30 },
    Surface { radius: -25.685, thickness: 3.777, glass: glasses.f5, diameter: 27 },
    Surface { radius: 0, thickness: 10.834, glass: glasses.n_sk16, diameter: 38 },
    Surface { radius: -36.98, thickness: 0.5, diameter: 38 },
    Surface { radius: 196.417, thickness: 6.858, glass: glasses.n_sk16, diameter: 43 },
    Surface { radius: -67.148, thickness: 0, diameter: 43 },
  ],
  beam: 33.3,
  limits: Limits { focal_tolerance: 0.5, min_edge: 2 },
}

pub const designs: List<Design> = [triplet, achromat, symmetric, double_gauss]
