// The steps that a plane remembers.

import ./steps { OpenStep }

// The most finished steps that a history keeps.
pub type StepLimit = Int where it >= 0

pub type History<T: Equal + Copy + Owned> { pub open: OpenStep<T>, pub readonly limit: StepLimit }

pub fn History.new(limit: StepLimit) -> History<T> { History { open: OpenStep.new(), limit } }
