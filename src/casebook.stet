// Everything that a draft is measured against. It doesn't change while the editor runs.
import ./hierarchy { Hierarchy }
import ./recognize { Recognizer }
import ./roster { Roster }

pub type Minimum = Int where it >= 2

pub const usual_minimum = 5

pub type Casebook {
  pub readonly phrases: Hierarchy,
  pub readonly staff: Roster,
  pub readonly recognizer: Recognizer,
  pub readonly minimum: Minimum,
}

pub fn Casebook.new(take phrases: Hierarchy, take staff: Roster, minimum: Minimum) -> Casebook {
  Casebook { recognizer: Recognizer.new(phrases), phrases, staff, minimum }
}

pub fn Casebook.is_too_small(self, count: Size) -> Bool { count < @minimum }
