// Common optical glasses, with their refractive indices in the yellow light of helium's d line.
import ./design { Glass }

pub const n_bk7 = Glass { name: "N-BK7", index: 1.5168 }
pub const n_sk2 = Glass { name: "N-SK2", index: 1.60738 }
pub const n_sk16 = Glass { name: "N-SK16", index: 1.62041 }
pub const f2 = Glass { name: "F2", index: 1.62004 }
pub const f5 = Glass { name: "F5", index: 1.60342 }
pub const sf5 = Glass { name: "SF5", index: 1.6727 }
