// Tests that twins of 50,000 corners are measured rightly and in time, whether or not they match.
#include <cassert>
#include <chrono>
#include <cmath>
#include <cstdio>

#include "sheet_packer.hpp"

using namespace sheet_packer;

constexpr int corners = 50000;

// A negative width gives the mirror image.
static Piece ellipse(double width, double height) {
  Piece piece{{}, M_PI * std::abs(width) * height / 4};
  for (int i = 0; i < corners; i++) {
    double angle = 2 * M_PI * i / corners;
    piece.outline.push_back({width / 2 * std::cos(angle), height / 2 * std::sin(angle)});
  }

  return piece;
}

static Piece locked(Piece piece, double scale) {
  piece.sizing = LockedScale{scale};
  return piece;
}

static void check(const char *name, const Piece &original, Piece twin, double mismatch) {
  twin.twin = Twin{0, Mirror::left_right};
  auto start = std::chrono::steady_clock::now();
  Layout layout = pack({original, twin}, {2048});
  std::chrono::duration<double> taken = std::chrono::steady_clock::now() - start;

  std::printf("%s: %.6f pixels off, in %.2f s\n", name, layout.placements[1].mismatch, taken.count());
  assert(layout.placements[0].mismatch == 0);
  assert(std::abs(layout.placements[1].mismatch - mismatch) <= 1e-6);
  assert(taken.count() <= 2);
}

int main() {
  check("a mirror image", ellipse(30, 20), ellipse(-30, 20), 0);
  check("a quarter turn", locked(ellipse(30, 20), 60), locked(ellipse(20, 30), 60), 300);

  // Every edge of the circle is as near to its center as any other.
  check("a point in a circle", locked(ellipse(30, 30), 60), locked(ellipse(30, 30), 1e-30), 900);
}
