// Tests that twins of 50,000 corners are measured rightly and in time, whether or not they match.
#include <cassert>
#include <cmath>
#include <cstdio>

#include "sheet_packer.hpp"
#include "testing.hpp"

using namespace sheet_packer;

constexpr int corners = 50000;

// A negative width gives the mirror image.
static Piece ellipse(double width, double height) {
  Piece piece{{}, M_PI * std::abs(width) * height / 4};
  for (int i = 0; i < corners; i++) {
    double angle = 2 * M_PI * i / corners;
    piece.outline.push_back({width / 2 * std::cos(angle), height / 2 * std::sin(angle)});
  }

  return piece;
}

static Piece locked(Piece piece, double scale) {
  piece.sizing = LockedScale{scale};
  return piece;
}

static void check(const char *name, const Piece &original, Piece twin, double mismatch) {
  twin.twin = Twin{0, Mirror::left_right};
  Timed timed = timed_pack({original, twin}, {2048});
  const std::vector<Placement> &placements = timed.layout.placements;

  std::printf("%s: %.6f pixels off, in %.2f s\n", name, placements[1].mismatch, timed.elapsed_seconds);
  assert(placements[0].mismatch == 0);
  assert(std::abs(placements[1].mismatch - mismatch) <= 1e-6);
  assert(timed.elapsed_seconds <= 2);
}

int main() {
  check("a mirror image", ellipse(30, 20), ellipse(-30, 20), 0);
  check("a quarter turn", locked(ellipse(30, 20), 60), locked(ellipse(20, 30), 60), 300);

  // Every edge of the circle is as near to its center as any other.
  check("a point in a circle", locked(ellipse(30, 30), 60), locked(ellipse(30, 30), 1e-30), 900);
}
