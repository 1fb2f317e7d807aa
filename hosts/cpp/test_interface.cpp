// Tests that each kind of value and failure gets between C++ and the library.
#include <cassert>
#include <cmath>
#include <cstdio>
#include <future>

#include "sheet_packer.hpp"
#include "testing.hpp"

using namespace sheet_packer;

static bool is_at(Point point, double x, double y) { return point.x == x && point.y == y; }

static void test_sizes_and_settings() {
  std::vector<Piece> pieces{block(1, 1), block(1, 1), block(64, 64)};
  pieces[1].sizing = Importance{4};
  pieces[2].sizing = LockedScale{1};
  Layout layout = pack(pieces, {64, 5, 3, 100});

  assert(layout.sheets_used == 2 && layout.placements.size() == 3);
  assert(layout.placements[0].sheet == 1 && layout.placements[0].detail == 100);
  assert(layout.placements[1].sheet == 1 && layout.placements[1].detail == 400);
  assert(layout.placements[2].sheet == 0 && layout.placements[2].scale == 1);
  assert(is_at(to_sheet(layout.placements[1], {1, 1}), 20, 20));
  assert(is_at(to_sheet(layout.placements[0], {0, 0}), 23, 0));
  assert(layout.detail == 100);
  assert(pack({}, {64}).placements.empty() && !pack({}, {64}).detail);
}

static void test_twins_rotations_and_holes() {
  Piece frame{rectangle(0, 0, 8, 8), 48, LockedScale{1}};
  frame.holes = {rectangle(2, 2, 4, 4)};
  Piece left{{{0, 0}, {4, 0}, {0, 2}}, 4, LockedScale{1}, {90}};
  Piece right{{{0, 0}, {-4, 0}, {0, 2}}, 4, LockedScale{1}, {90}, Twin{1}};
  Layout layout = pack({frame, left, right}, {8});

  assert(layout.placements[1].rotation == 90);
  assert(is_at(to_sheet(layout.placements[1], {4, 0}), 4, 6));
  assert(is_at(to_sheet(layout.placements[2], {-4, 0}), 4, 6));
}

static void test_refusals() {
  Refusal settings = refusal_of({block(1, 1)}, {0});
  assert(settings.kind == sheet_packer_Problem_bad_sheet_size && !settings.piece);

  Refusal point = refusal_of({block(1, 1), block(NAN, 1)}, {64});
  assert(point.kind == sheet_packer_Problem_bad_point && point.piece == 1);

  Refusal empty = refusal_of({Piece{}}, {64});
  assert(std::string(empty.what()) == "piece 0 has no area inside its outline");

  Piece wide{rectangle(0, 0, 65, 1), 65, LockedScale{1}};
  Refusal room = refusal_of({block(1, 1), wide}, {64});
  assert(room.kind == sheet_packer_Problem_no_room && room.piece == 1);
}

static void test_least_detail() {
  std::vector<Piece> squares(4, block(1, 1));
  assert(pack(squares, {1024, 1, 0, {}, 262144}).placements[3].scale == 512);

  Refusal crowded = refusal_of(squares, {1024, 1, 0, {}, 262145});
  assert(crowded.kind == sheet_packer_Problem_too_crowded && crowded.piece == 1);

  Refusal large = refusal_of({block(10, 10), block(1000, 1)}, {1000, 1, 0, {}, 1.1});
  assert(large.kind == sheet_packer_Problem_too_large && large.piece == 1);

  for (double least : {101.0, 0.0, double(NAN)}) {
    Refusal settings = refusal_of(squares, {1000, 1, 0, 100, least});
    assert(settings.kind == sheet_packer_Problem_bad_min_detail && !settings.piece);
  }
}

static void test_a_stopped_call_throws() {
  Piece twin = block(1, 1);
  twin.twin = Twin{0, static_cast<Mirror>(99)};
  try {
    pack({block(1, 1), twin}, {64});
    assert(false);
  } catch (const std::runtime_error &error) {
    assert(!dynamic_cast<const Refusal *>(&error));
  }

  assert(pack({block(1, 1)}, {64}).sheets_used == 1);
}

static void test_threads_get_the_same_layout() {
  std::vector<Piece> pieces;
  for (int i = 0; i < 100; i++) pieces.push_back(block(1 + i % 7, 1 + i % 11));
  auto run = [&] { return pack(pieces, {512, 2, 2}); };

  std::vector<std::future<Layout>> runs;
  for (int i = 0; i < 4; i++) runs.push_back(std::async(std::launch::async, run));
  Layout expected = run();
  for (auto &each : runs) {
    Layout layout = each.get();
    for (std::size_t i = 0; i < pieces.size(); i++) {
      Point target = expected.placements[i].transform.target;
      assert(is_at(layout.placements[i].transform.target, target.x, target.y));
    }
  }
}

int main() {
  test_sizes_and_settings();
  test_twins_rotations_and_holes();
  test_refusals();
  test_least_detail();
  test_a_stopped_call_throws();
  test_threads_get_the_same_layout();
  std::puts("test_interface: passed");
}
