// The sizes and pieces that generated jobs are drawn from.

import /src/job { Piece, Settings }
import ./forms { Form, shape_of }

pub type Side = Int where 8 <= it <= 90
pub type Padding = Int where 0 <= it <= 5

// Tries some settings as they are, and with a margin added around the same room.
pub fn with_and_without_margin(settings: Settings) -> Settings {
  margin = each(0, 3)
  Settings { ..settings, sheet_size: settings.sheet_size + 2 * margin, margin }
}

pub type Radius = Int where 2 <= it <= 9
pub type Level = Int where 1 <= it <= 3
pub type Degrees = Int where -360 <= it <= 360

// Half of the angles are quarter turns, which put edges just on the lines between pixels.
type Quarters = Int where 0 <= it <= 3
pub type Angle = quarters(Quarters) | degrees(Degrees)

fn Angle.in_degrees(self) -> F64 {
  match self {
    :quarters(quarters) => F64(quarters * 90)
    :degrees(degrees) => F64(degrees)
  }
}

// A piece with an awkward outline.
pub data Design {
  form: Form,
  runs_backward: Bool,
  surface: Radius,
  level: Level,
  is_locked: Bool,
  rotations: [Angle; 2],
}

pub fn Design.piece(self) -> Piece {
  shape = shape_of(@form)
  Piece {
    outline: if @runs_backward { shape.outline.reversed() } else { shape.outline },
    holes: shape.holes,
    // Some are small enough to go in the others' holes and hollows.
    surface_area: F64(@surface).powi(3),
    sizing: if @is_locked { :locked_scale(F64(@level) / 3.0) } else { :importance(F64(@level)) },
    rotations: @rotations.map(angle => angle.in_degrees()),
  }
}
