// Tests that the knight can be pinned, and that each refusal of a pin gets to C++.
#include <algorithm>
#include <cassert>
#include <cstdio>
#include <cstring>

#include "knight.hpp"
#include "sheet_packer.hpp"
#include "testing.hpp"

using namespace sheet_packer;

static bool is_unmoved(const Placement &now, const Placement &before) {
  return now.sheet == before.sheet && now.rotation == before.rotation &&
         now.scale == before.scale && now.mismatch == before.mismatch &&
         std::memcmp(&now.transform, &before.transform, sizeof now.transform) == 0;
}

// Returns just the pieces that have these indexes, in that order, each with the pin from a layout.
static std::vector<Piece> pinned_from(const std::vector<Piece> &pieces, const Layout &layout,
                                      const std::vector<std::int64_t> &kept) {
  std::vector<Piece> again;
  for (std::int64_t index : kept) {
    Piece piece = pieces[index];
    piece.sizing = pin_of(layout.placements[index]);
    if (piece.twin) {
      piece.twin->original = std::find(kept.begin(), kept.end(), piece.twin->original) - kept.begin();
    }

    again.push_back(piece);
  }

  return again;
}

static void check_pins_stay(const std::vector<Piece> &pieces, const Settings &settings,
                            const Layout &layout, const std::vector<std::int64_t> &kept) {
  Layout second = pack(pinned_from(pieces, layout, kept), settings);
  assert(!second.detail);
  for (std::size_t i = 0; i < kept.size(); i++) {
    assert(is_unmoved(second.placements[i], layout.placements[kept[i]]));
  }
}

static void test_the_knight(const Settings &settings) {
  std::vector<Piece> pieces = knight().pieces;
  std::vector<std::int64_t> all, originals, some;
  for (std::size_t i = 0; i < pieces.size(); i++) {
    all.push_back(i);
    if (!pieces[i].twin) originals.push_back(i);
    if ((pieces[i].twin ? pieces[i].twin->original : i) % 3 == 0) some.push_back(i);
  }

  Layout layout = pack(pieces, settings);
  for (const auto &kept : {all, {all.rbegin(), all.rend()}, originals, some}) {
    check_pins_stay(pieces, settings, layout, kept);
  }
}

// It's volatile because a compiler may otherwise skip the rounding.
static double to_single(double number) {
  volatile float single = number;
  return single;
}

static void test_rounded_outlines() {
  Settings settings{1024, 2, 8};
  std::vector<Piece> exact = knight().pieces, rounded = exact;
  std::vector<std::int64_t> all;
  for (Piece &piece : rounded) {
    for (Point &p : piece.outline) p = {to_single(p.x), to_single(p.y)};
    all.push_back(all.size());
  }

  check_pins_stay(rounded, settings, pack(rounded, settings), all);
  Refusal refusal = refusal_of(pinned_from(rounded, pack(exact, settings), all), settings);
  assert(refusal.kind == sheet_packer_Problem_clash);
}

static void test_a_flip() {
  Piece left{{{0, 0}, {2, 0}, {0, 4}}, 4}, right{{{0, 0}, {-2, 0}, {0, 4}}, 4};
  right.twin = Twin{0, Mirror::left_right};
  Settings settings{1024, 1, 8, 10000, 10000};
  Layout first = pack({left, right}, settings);
  assert(pin_of(first.placements[0]).flip == Mirror::unflipped);
  assert(pin_of(first.placements[1]).flip == Mirror::left_right);

  right.twin.reset();
  right.sizing = pin_of(first.placements[1]);
  assert(to_sheet(pack({right}, settings).placements[0], {0, 0}).x == 0);
  right.sizing = Pin{0, 0, 100, {-1, 2}, {100, 200}};
  assert(to_sheet(pack({right}, settings).placements[0], {0, 0}).x == 200);
}

static Piece square(Pin pin, std::optional<Twin> twin = {}) {
  return {rectangle(0, 0, 10, 10), 100, pin, {}, twin};
}

static std::string message_for(const Piece &third, int kind) {
  Piece first = square({0, 0, 1, {0, 0}, {0, 0}}), second = square({0, 0, 1, {0, 0}, {50, 0}});
  Refusal refusal = refusal_of({first, second, third}, {100, 1, 4});
  assert(refusal.kind == kind && refusal.piece == 2);
  return refusal.what();
}

static void test_refusals() {
  message_for(square({-1, 0, 1, {0, 0}, {14, 0}}), sheet_packer_Problem_bad_pin);
  message_for(square({0, 90, 1, {0, 0}, {30, 0}}), sheet_packer_Problem_forbidden_angle);
  message_for(square({0, 0, 1, {0, 0}, {30, 0}}, Twin{0}), sheet_packer_Problem_parted_twins);
  message_for(square({0, 0, 1, {0, 0}, {90.001, 0}}), sheet_packer_Problem_off_sheet);
  assert(message_for(square({0, 0, 1, {0, 0}, {13.5, 0}}), sheet_packer_Problem_clash) ==
         "piece 2 is pinned where it overlaps piece 0, or lacks the padding from it");
}

int main() {
  test_the_knight({1024, 2, 8});
  test_the_knight({1024, 2, 8, {}, {}, 4});  // The last is a margin.

  // Rounding is coarsest on the largest sheet. The knight spans it at this detail, with no search.
  test_the_knight({65536, 1, 0, 150000});
  test_rounded_outlines();
  test_a_flip();
  test_refusals();
  std::puts("test_pins: passed");
}
