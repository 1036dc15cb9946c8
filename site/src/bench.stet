// The job on the bench: a design that's being fitted.
import ./rules/fitting { Fitting }
import ./rules/samples

pub var current = Fitting(samples.triplet)
