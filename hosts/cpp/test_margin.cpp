// Tests the knight with a margin, and that a bad margin's refusal gets to C++.
#include <cassert>
#include <cstdio>
#include <limits>

#include "knight.hpp"
#include "measure.hpp"
#include "sheet_packer.hpp"
#include "testing.hpp"

using namespace sheet_packer;

static void test_the_knight_with_a_margin() {
  std::vector<Piece> pieces = knight().pieces;
  Settings settings{1024, 2, 8};
  settings.margin = 4;
  Layout layout = pack(pieces, settings);

  std::vector<Placed> placed = placed_pieces(pieces, layout);
  for (const Placed &each : placed) {
    assert(each.low.x >= 4 && each.low.y >= 4 && each.high.x <= 1020 && each.high.y <= 1020);
  }

  check_apart(placed, 8);
}

static void test_a_bad_margin(std::int64_t margin) {
  Settings settings{100};
  settings.margin = margin;
  Refusal refusal = refusal_of(knight().pieces, settings);
  assert(refusal.kind == sheet_packer_Problem_bad_margin && !refusal.piece);
}

int main() {
  test_the_knight_with_a_margin();
  test_a_bad_margin(50);
  test_a_bad_margin(-1);
  test_a_bad_margin(std::numeric_limits<std::int64_t>::max());
  std::puts("test_margin: passed");
}
