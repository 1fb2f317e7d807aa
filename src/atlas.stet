// Puts masks on a limited number of sheets, one after another.

import ./mask { Mask }
import ./sheet { Offset, Sheet }

// Which of the masks that were offered was placed, and where.
pub data Spot { choice: Size, sheet: Size, offset: Offset }

// `sheets` has only those that are in use, since a caller may allow far more than it needs.
pub type Atlas { size: Size, max_sheets: Int, padding: Size, sheets: List<Sheet> = [] }

pub fn Atlas.new(size: Size, max_sheets: Int, padding: Size) -> Atlas {
  Atlas { size, max_sheets, padding }
}

pub fn Atlas.sheets_used(self) -> Int { @sheets.size }

// Places one of `choices`, which are the ways that a piece may be turned, on the first sheet that
// has room. Returns none if no sheet has room for any of them.
pub fn Atlas.add(edit self, choices: [Mask]) -> Spot? {
  var found = @find_spot(choices)
  if found is none and @sheets.size < @max_sheets {
    fresh = Sheet.new(@size)
    found = best_spot(fresh, @sheets.size, choices)
    if found is not none { @sheets.push(fresh) }
  }

  spot = try found
  @sheets[spot.sheet].occupy(choices[spot.choice], spot.offset, @padding)
  spot
}

fn Atlas.find_spot(self, choices: [Mask]) -> Spot? {
  for number, sheet in @sheets {
    if best_spot(sheet, number, choices) is some(spot) { return spot }
  }

  none
}

// Returns the choice whose top is lowest, which leaves the most of the sheet in one piece.
fn best_spot(sheet: Sheet, number: Size, choices: [Mask]) -> Spot? {
  var best: Spot? = none, best_top = Int.max_value()
  for choice, mask in choices {
    offset = sheet.find_room(mask) else continue
    top = offset.y + mask.rows.size
    if top < best_top {
      (best, best_top) = (Spot { choice, sheet: number, offset }, top)
    }
  }

  best
}
