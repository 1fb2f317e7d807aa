// Puts masks on a limited number of sheets, one after another.

import ./mask { Mask, Span }
import ./measures { Measures, is_usable }
import ./sheet { Offset, Search, Sheet, covers, is_near }

// Which of the masks that were offered was placed, and where.
pub data Spot { choice: Size, sheet: Int, offset: Offset }

pub type Atlas {
  pub readonly measures: Measures,
  // They run up to the last that has a mask, even if an earlier one is empty.
  pub readonly sheets_used: Int = 0,
  // Only those that have a mask, by number and in the order that they were begun. A caller may
  // allow far more than it needs, and pin a piece on the last.
  sheets: Map<Int, Sheet> = Map(),
  // Where the last piece of each kind went. The next seldom fits below that, so its search starts
  // there. Otherwise every piece would be tried against all that came before it.
  starts: Map<Kind, Start> = Map(),
  pub readonly placed: ProofOnly<List<Placed>> = proof_only([]),
}
  // **No overlap,** and **Padding.**
  claim every j in 0..@placed.size {
    every i in 0..j { keep_apart(@placed[i], @placed[j], @measures.padding) }
  }
  // **Nothing is lost,** and **Margin.** Each mask is inside the margin of a sheet that's allowed.
  claim @sheets_used <= max(@measures.max_sheets, 0)
  claim every number, _ in @sheets { 0 <= number < @sheets_used }
  claim every each in @placed {
    0 <= each.sheet < @sheets_used and covers_only_usable(each, @measures.usable)
  }
  // Those stay true because only free pixels are given out.
  claim every _, sheet in @sheets { offers_only_usable(sheet, @measures.usable) }
  claim every each in @placed {
    @sheets.has(each.sheet) and is_fenced(each, @sheets[each.sheet], @measures.padding)
  }

pub spec data Placed { mask: Mask, sheet: Int, offset: Offset }

// Between any pixel of one and any of the other, there are `padding` whole columns or rows.
pub spec fn keep_apart(a: Placed, b: Placed, padding: Int) -> Bool {
  a.sheet != b.sheet or every x: Int, y: Int, u: Int, v: Int {
    if covers(a.mask, a.offset, x, y) and covers(b.mask, b.offset, u, v) {
      (x - u).abs() > padding or (y - v).abs() > padding
    }
  }
}

spec fn covers_only_usable(placed: Placed, usable: Span) -> Bool {
  every x: Int, y: Int {
    if covers(placed.mask, placed.offset, x, y) { is_usable(x, y, usable) }
  }
}

spec fn offers_only_usable(sheet: Sheet, usable: Span) -> Bool {
  every x: Int, y: Int {
    if sheet.is_free(x, y) { is_usable(x, y, usable) }
  }
}

spec fn is_fenced(placed: Placed, sheet: Sheet, padding: Int) -> Bool {
  every x: Int, y: Int {
    if sheet.is_free(x, y) { not is_near(placed.mask, placed.offset, padding, x, y) }
  }
}

spec fn fits_at(sheet: Sheet, choices: [Mask], spot: Spot) -> Bool {
  spot.choice < choices.size and sheet.fits(choices[spot.choice], spot.offset)
}

// Pieces of about the same size and shape.
data Kind { width: Int, height: Int, area: Int, choices: Int }

// `position` is a sheet's place in the order that they were begun.
data Start { position: Size, y: Size }

pub fn Atlas.new(measures: Measures) -> Atlas { Atlas { measures } }

// Places one of `choices`, which are the ways that a piece may be turned, low on an early sheet.
// Returns none only if no sheet has room for any of them, whichever search it starts with.
pub fn Atlas.add(edit self, choices: [Mask], search: Search = :quick) -> Spot? {
  claim if result is some(spot) {
    spot.choice < choices.size
      and 0 <= spot.sheet < @sheets_used
      and @placed
        == old @placed
          + [Placed { mask: choices[spot.choice], sheet: spot.sheet, offset: spot.offset }]
  } else {
    @placed == old @placed
  }

  claim @sheets_used >= old @sheets_used
  claim @measures == old @measures

  kind = kind_of(try choices.first(), choices.size)
  start = @starts.get(kind) else Start { position: 0, y: 0 }
  var found = @find_from(start, choices, search)
  if found is none { found = @find_anywhere(choices) }
  if found is none and @first_empty_sheet() is some(number) {
    fresh = Sheet.new(@measures.usable)
    found = lowest_spot(fresh, number, choices, 0, search)
    if found is not none { @begin(number, fresh) }
  }

  spot = try found
  @put(choices[spot.choice], spot.sheet, spot.offset)
  position = @sheets.position(spot.sheet) else panic("the sheet has been begun")
  @starts[kind] = Start { position, y: spot.offset.y }
  spot
}

// Places a mask just where it's wanted. Returns false if another mask or its padding is in the way.
pub fn Atlas.add_at(edit self, mask: Mask, sheet: Int, offset: Offset) -> Bool {
  require 0 <= sheet < @measures.max_sheets
  claim if result {
    sheet < @sheets_used and @placed == old @placed + [Placed { mask, sheet, offset }]
  }

  claim @sheets_used >= old @sheets_used
  claim @measures == old @measures

  if not @sheets.has(sheet) { @begin(sheet, Sheet.new(@measures.usable)) }
  if not @sheets[sheet].has_room_at(mask, offset) { return false }
  @put(mask, sheet, offset)
  true
}

// Keeps later masks off one of some pixels, and its padding. That's the first that's still free, if
// any is. The sheet has to have been begun.
pub fn Atlas.reserve_one_of(edit self, pixels: [Offset], sheet: Int) {
  claim @placed == old @placed and @sheets_used == old @sheets_used
  claim @measures == old @measures

  dot = Mask { width: 1, rows: [[Span { left: 0, right: 1 }]] }
  pixel = pixels.first_where(each => @sheets[sheet].has_room_at(dot, each)) else pixels[0]
  @sheets[sheet].occupy(dot, pixel, @measures.padding)
}

fn Atlas.first_empty_sheet(self) -> Int? {
  for number in 0..@measures.max_sheets {
    if not @sheets.has(number) { return number }
  }

  none
}

fn Atlas.begin(edit self, number: Int, take fresh: Sheet) {
  proved require 0 <= number < @measures.max_sheets,
    not @sheets.has(number),
    offers_only_usable(fresh, @measures.usable)

  @sheets[number] = fresh
  @sheets_used = max(@sheets_used, number + 1)
}

fn Atlas.put(edit self, mask: Mask, sheet: Int, offset: Offset) {
  proved require @sheets.has(sheet), @sheets[sheet].fits(mask, offset)

  @sheets[sheet].occupy(mask, offset, @measures.padding)
  @placed = proof_only(@placed + [Placed { mask, sheet, offset }])
}

fn Atlas.find_from(self, start: Start, choices: [Mask], search: Search) -> Spot? {
  claim if result is some(spot) {
    @sheets.has(spot.sheet) and fits_at(@sheets[spot.sheet], choices, spot)
  }

  for at in start.position..@sheets.size {
    lowest = if at == start.position { start.y } else { 0 }
    found = lowest_spot(@sheets.value_at(at), @sheets.key_at(at), choices, lowest, search)
    if found is not none { return found }
  }

  none
}

// Looks for the choice whose top is lowest, which leaves the most of the sheet in one piece.
fn lowest_spot(sheet: Sheet, number: Int, choices: [Mask], lowest: Size, search: Search) -> Spot? {
  claim if result is some(spot) { spot.sheet == number and fits_at(sheet, choices, spot) }

  var best: Spot? = none, best_top = Int.max_value()
  for choice, mask in choices {
    offset =
      sheet.find_room_between(mask, lowest, best_top - mask.rows.size - 1, search) else continue
    (best, best_top) = (Spot { choice, sheet: number, offset }, offset.y + mask.rows.size)
  }

  best
}

fn Atlas.find_anywhere(self, choices: [Mask]) -> Spot? {
  claim if result is some(spot) {
    @sheets.has(spot.sheet) and fits_at(@sheets[spot.sheet], choices, spot)
  }

  for number, sheet in @sheets {
    for choice, mask in choices {
      if sheet.find_room(mask) is some(offset) { return Spot { choice, sheet: number, offset } }
    }
  }

  none
}

fn kind_of(mask: Mask, choices: Int) -> Kind {
  area = mask.rows.sum(row => row.sum(span => span.length()))
  Kind { width: rounded(mask.width), height: rounded(mask.rows.size), area: rounded(area), choices }
}

// Keeps the first few bits of a number, so that those which are close come out the same.
fn rounded(number: Int) -> Int {
  dropped = max(u64(number).bit_width() - 3, 0)
  (number >> dropped) << dropped
}
