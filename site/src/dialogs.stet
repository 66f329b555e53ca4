// Which dialog is open. There's never more than one.
import ./rules/network { PointId }

pub type Choice = reading(PointId?) | repair(PointId?)

pub var current: Choice? = none

pub fn open(choice: Choice) { @current = choice }
pub fn close() { @current = none }
