// Measures a layout's outlines and holes, for the tests.
#pragma once

#include <algorithm>
#include <cassert>
#include <cmath>

#include "sheet_packer.hpp"

using namespace sheet_packer;

constexpr double rounding = 1e-9;

struct Placed {
  std::vector<Ring> rings;  // The outline comes first, and then the holes.
  Point low{INFINITY, INFINITY}, high{-INFINITY, -INFINITY};
  std::int64_t sheet, original;
};

inline std::vector<Placed> placed_pieces(const std::vector<Piece> &pieces, const Layout &layout) {
  std::vector<Placed> placed(pieces.size());
  for (std::size_t i = 0; i < pieces.size(); i++) {
    Placed &out = placed[i];
    out.sheet = layout.placements[i].sheet;
    out.original = pieces[i].twin ? pieces[i].twin->original : i;
    out.rings = pieces[i].holes;
    out.rings.insert(out.rings.begin(), pieces[i].outline);
    for (Ring &ring : out.rings) {
      for (Point &p : ring) {
        p = to_sheet(layout.placements[i], p);
        out.low = {std::min(out.low.x, p.x), std::min(out.low.y, p.y)};
        out.high = {std::max(out.high.x, p.x), std::max(out.high.y, p.y)};
      }
    }
  }

  return placed;
}

inline double distance_to_edge(Point p, Point a, Point b) {
  double x = b.x - a.x, y = b.y - a.y;
  double part = std::clamp(((p.x - a.x) * x + (p.y - a.y) * y) / (x * x + y * y), 0.0, 1.0);
  return std::hypot(p.x - a.x - part * x, p.y - a.y - part * y);
}

inline bool separates(Point a, Point b, Point c, Point d) {
  auto side = [&](Point p) { return (b.x - a.x) * (p.y - a.y) - (b.y - a.y) * (p.x - a.x); };
  return side(c) * side(d) < 0;
}

// Checks a ring's corners and edges against another piece's edges. The padding is at least 1.
inline void check_clear_of(const Ring &ring, const Placed &other, double padding) {
  for (std::size_t i = 0; i < ring.size(); i++) {
    Point p = ring[i], q = ring[(i + 1) % ring.size()];
    bool is_inside = false;
    for (const Ring &border : other.rings) {
      for (std::size_t j = 0; j < border.size(); j++) {
        Point a = border[j], b = border[(j + 1) % border.size()];
        assert(distance_to_edge(p, a, b) >= padding - rounding);
        assert(!(separates(a, b, p, q) && separates(p, q, a, b)));
        if ((a.y > p.y) != (b.y > p.y) && p.x < a.x + (p.y - a.y) / (b.y - a.y) * (b.x - a.x)) {
          is_inside = !is_inside;
        }
      }
    }

    assert(!is_inside);
  }
}

inline void check_apart(std::vector<Placed> placed, double padding) {
  std::sort(placed.begin(), placed.end(), [](auto &a, auto &b) { return a.low.x < b.low.x; });
  for (auto a = placed.begin(); a != placed.end(); a++) {
    for (auto b = a + 1; b != placed.end() && b->low.x < a->high.x + padding; b++) {
      if (a->sheet != b->sheet || a->original == b->original) continue;
      if (a->low.y >= b->high.y + padding || b->low.y >= a->high.y + padding) continue;
      for (const Ring &ring : a->rings) check_clear_of(ring, *b, padding);
      for (const Ring &ring : b->rings) check_clear_of(ring, *a, padding);
    }
  }
}
