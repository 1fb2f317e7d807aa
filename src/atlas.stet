// Puts masks on a limited number of sheets, one after another.

import ./mask { Mask }
import ./sheet { Offset, Sheet, covers, is_near }

// Which of the masks that were offered was placed, and where.
pub data Spot { choice: Size, sheet: Size, offset: Offset }

pub type Atlas {
  pub readonly size: Size,
  pub readonly max_sheets: Int,
  pub readonly padding: Size,
  // Only those that are in use, since a caller may allow far more than it needs.
  sheets: List<Sheet> = [],
  // Where the last piece of each kind went. The next seldom fits below that, so its search starts
  // there. Otherwise every piece would be tried against all that came before it.
  starts: Map<Kind, Start> = Map(),
  pub readonly placed: ProofOnly<List<Placed>> = proof_only([]),
}
  // **No overlap,** and **Padding.**
  claim every j in 0..@placed.size {
    every i in 0..j { keep_apart(@placed[i], @placed[j], @padding) }
  }
  // **Nothing is lost.** Each mask is wholly on a sheet that's allowed.
  claim @sheets.size <= max(@max_sheets, 0)
  claim every each in @placed { each.sheet < @sheets.size and is_on_sheet(each, @size) }
  // Those stay true because only free pixels are given out.
  claim every sheet in @sheets { is_within(sheet, @size) }
  claim every each in @placed {
    each.sheet < @sheets.size and is_fenced(each, @sheets[each.sheet], @padding)
  }

pub spec data Placed { mask: Mask, sheet: Size, offset: Offset }

// Between any pixel of one and any of the other, there are `padding` whole columns or rows.
pub spec fn keep_apart(a: Placed, b: Placed, padding: Int) -> Bool {
  a.sheet != b.sheet or every x: Int, y: Int, u: Int, v: Int {
    if covers(a.mask, a.offset, x, y) and covers(b.mask, b.offset, u, v) {
      (x - u).abs() > padding or (y - v).abs() > padding
    }
  }
}

pub spec fn is_on_sheet(placed: Placed, size: Int) -> Bool {
  every x: Int, y: Int {
    if covers(placed.mask, placed.offset, x, y) { 0 <= x < size and 0 <= y < size }
  }
}

spec fn is_within(sheet: Sheet, size: Int) -> Bool {
  every x: Int, y: Int {
    if sheet.is_free(x, y) { 0 <= x < size and 0 <= y < size }
  }
}

spec fn is_fenced(placed: Placed, sheet: Sheet, padding: Int) -> Bool {
  every x: Int, y: Int {
    if sheet.is_free(x, y) { not is_near(placed.mask, placed.offset, padding, x, y) }
  }
}

spec fn has_room(sheet: Sheet, choices: [Mask], spot: Spot) -> Bool {
  spot.choice < choices.size and sheet.fits(choices[spot.choice], spot.offset)
}

// Pieces of about the same size and shape.
data Kind { width: Int, height: Int, area: Int, choices: Int }
data Start { sheet: Size, y: Size }

pub fn Atlas.new(size: Size, max_sheets: Int, padding: Size) -> Atlas {
  Atlas { size, max_sheets, padding }
}

pub fn Atlas.sheets_used(self) -> Int { @sheets.size }

// Places one of `choices`, which are the ways that a piece may be turned, low on an early sheet.
// Returns none only if no sheet has room for any of them.
pub fn Atlas.add(edit self, choices: [Mask]) -> Spot? {
  claim if result is some(spot) {
    spot.choice < choices.size
      and spot.sheet < @sheets.size
      and @placed
        == old @placed
          + [Placed { mask: choices[spot.choice], sheet: spot.sheet, offset: spot.offset }]
  } else {
    @placed == old @placed
  }

  claim @sheets.size >= old @sheets.size
  claim @size == old @size and @max_sheets == old @max_sheets and @padding == old @padding

  kind = kind_of(try choices.first(), choices.size)
  var found = @find_quickly(choices, @starts.get(kind) else Start { sheet: 0, y: 0 })
  if found is none { found = @find_anywhere(choices) }
  if found is none and @sheets.size < @max_sheets {
    fresh = Sheet.new(@size)
    found = lowest_spot(fresh, @sheets.size, choices, 0)
    if found is not none { @sheets.push(fresh) }
  }

  spot = try found
  @sheets[spot.sheet].occupy(choices[spot.choice], spot.offset, @padding)
  @starts[kind] = Start { sheet: spot.sheet, y: spot.offset.y }
  @placed = proof_only(
    @placed + [Placed { mask: choices[spot.choice], sheet: spot.sheet, offset: spot.offset }]
  )
  spot
}

fn Atlas.find_quickly(self, choices: [Mask], start: Start) -> Spot? {
  claim if result is some(spot) {
    spot.sheet < @sheets.size and has_room(@sheets[spot.sheet], choices, spot)
  }

  for number in start.sheet..@sheets.size {
    lowest = if number == start.sheet { start.y } else { 0 }
    if lowest_spot(@sheets[number], number, choices, lowest) is some(spot) { return spot }
  }

  none
}

// Looks for the choice whose top is lowest, which leaves the most of the sheet in one piece.
fn lowest_spot(sheet: Sheet, number: Size, choices: [Mask], lowest: Size) -> Spot? {
  claim if result is some(spot) { spot.sheet == number and has_room(sheet, choices, spot) }

  var best: Spot? = none, best_top = Int.max_value()
  for choice, mask in choices {
    offset = sheet.find_room_quickly(mask, lowest, best_top - mask.rows.size - 1) else continue
    (best, best_top) = (Spot { choice, sheet: number, offset }, offset.y + mask.rows.size)
  }

  best
}

fn Atlas.find_anywhere(self, choices: [Mask]) -> Spot? {
  claim if result is some(spot) {
    spot.sheet < @sheets.size and has_room(@sheets[spot.sheet], choices, spot)
  }

  for number, sheet in @sheets {
    for choice, mask in choices {
      if sheet.find_room(mask) is some(offset) { return Spot { choice, sheet: number, offset } }
    }
  }

  none
}

fn kind_of(mask: Mask, choices: Int) -> Kind {
  area = mask.rows.sum(row => row.sum(span => span.right - span.left))
  Kind { width: rounded(mask.width), height: rounded(mask.rows.size), area: rounded(area), choices }
}

// Keeps the first few bits of a number, so that those which are close come out the same.
fn rounded(number: Int) -> Int {
  dropped = max(u64(number).bit_width() - 3, 0)
  (number >> dropped) << dropped
}
