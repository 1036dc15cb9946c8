// The job on the bench: a design that's being fitted, and the shop's plates.
import ./rules/fitting { Fitting, Substitution }
import ./rules/offers
import ./rules/rack { Rack }
import ./rules/samples

pub var current = Fitting(samples.triplet)
pub var plates: Rack = samples.plates

pub live ranked = offers.ranked(@current, @plates)

// Returns false if the substitution isn't acceptable.
pub fn accept(substitution: Substitution) -> Bool { @current.accept(substitution) }

pub fn release(surface: Int) { @current.release(surface) }
