// Which dialog is open. There's never more than one.
import ./rules/network { Kind, Point, PointId, Segment }
import ./scene

pub type Choice =
  | reading(PointId?)
  | repair(Segment?)
  | new_point(kind: Kind, feeder: PointId?)
  | edit_point(Point)
  | settings
  | backup
  | help

pub var current: Choice? = none

// The page comes back to today first, or a new entry would seem not to have been saved.
pub fn open(choice: Choice) {
  scene.go_back(0)
  @current = choice
}

pub fn close() { @current = none }
