// Times jobs of thin, hollow and tall pieces on one sheet of 8,192, and checks their layouts.
#include <cstdio>
#include <random>
#include <string>

#include "measure.hpp"
#include "sheet_packer.hpp"
#include "testing.hpp"

using namespace sheet_packer;

static Ring turned(Ring ring, double radians) {
  double c = std::cos(radians), s = std::sin(radians);
  for (Point &p : ring) p = {p.x * c - p.y * s, p.x * s + p.y * c};
  return ring;
}

static const std::vector<double> quarter_turns{0, 90, 180, 270};

static Piece strip(double length, double width) {
  return {rectangle(0, 0, length, width), length * width, Importance{1}, quarter_turns};
}

static Piece frame(double width, double height, double border) {
  Piece piece = strip(width, height);
  piece.holes = {rectangle(border, border, width - 2 * border, height - 2 * border)};
  piece.surface_area -= (width - 2 * border) * (height - 2 * border);
  return piece;
}

static Piece ell(double width, double height, double arm) {
  Ring outline{{0, 0}, {width, 0}, {width, arm}, {arm, arm}, {arm, height}, {0, height}};
  return {outline, (width + height - arm) * arm, Importance{1}, quarter_turns};
}

static Piece card(double width, double height) {
  return {{{0, 0}, {width, 0}, {width / 2, height}}, width * height / 2, Importance{1}, {0, 180}};
}

static Piece arc(double radius, double radians, double width) {
  Ring outline;
  for (int i = 0; i <= 24; i++) outline.push_back(turned({{radius, 0}}, radians * i / 24)[0]);
  for (int i = 24; i >= 0; i--) outline.push_back(turned({{radius - width, 0}}, radians * i / 24)[0]);
  return {outline, (radius - width / 2) * radians * width, Importance{1}, quarter_turns};
}

static Piece slanted(Piece piece, double radians) {
  piece.outline = turned(piece.outline, radians);
  for (Ring &hole : piece.holes) hole = turned(hole, radians);
  return piece;
}

template <class Make>
static std::vector<Piece> pieces_of(int count, Make make) {
  std::vector<Piece> pieces;
  for (int i = 0; i < count; i++) pieces.push_back(make(i));
  return pieces;
}

static bool has_failed = false;

// The limit is on the processor's time, so that a busy machine doesn't count against a job.
static Layout check(const std::string &name, const std::vector<Piece> &pieces, int padding,
                    double most_seconds, double least_detail = 0) {
  Timed timed = timed_pack(pieces, {8192, 1, padding});
  const Layout &layout = timed.layout;
  double taken = timed.processor_seconds;
  check_apart(placed_pieces(pieces, layout), padding);

  bool is_good = taken <= most_seconds && *layout.detail >= least_detail;
  std::printf("%zu %s: a detail of %.0f in %.1f s%s\n", pieces.size(), name.c_str(), *layout.detail,
              taken, is_good ? "" : ", which FAILS");
  has_failed |= !is_good;
  return layout;
}

static Piece nth_card(int i) { return card(1 + i % 7 / 6.0, 20 + 37 * i % 80); }

// Each least detail is 97% of what the job got when it took minutes.
static void test_known_jobs() {
  auto nth_strip = [](int i) { return slanted(strip(50 + i % 50, 0.5), i); };
  auto nth_arc = [](int i) { return slanted(arc(30 + i % 50, 1.5, 0.5), i); };
  auto nth_frame = [](int i) { return frame(20 + 37 * i % 80, 20 + 53 * i % 80, 1); };
  auto nth_ell = [](int i) { return ell(20 + 37 * i % 80, 20 + 53 * i % 80, 1); };
  check("slanted strips", pieces_of(30, nth_strip), 8, 10, 10226);
  check("slanted strips", pieces_of(300, nth_strip), 8, 20, 1241);
  check("arcs", pieces_of(300, nth_arc), 8, 20, 1289);
  check("frames", pieces_of(30, nth_frame), 8, 10, 1267);
  check("L shapes", pieces_of(100, nth_ell), 8, 20, 1892);

  std::vector<Piece> cards = pieces_of(500, nth_card);
  Layout first = check("upright cards", cards, 4, 10, 2076);
  for (std::size_t i = 0; i < cards.size(); i++) {
    if (i % 10 != 5) cards[i].sizing = pin_of(first.placements[i]);
  }

  check("upright cards, with all but 50 pinned", cards, 4, 10);
}

// The search skips the other orders that these cards need at this detail, but a refusal mustn't.
static void test_a_least_detail_gets_every_order() {
  Settings settings{8192, 1, 4};
  settings.max_detail = settings.min_detail = 2140.55278557598;
  assert(pack(pieces_of(500, nth_card), settings).detail == settings.min_detail);
}

// A few dozen pieces take seconds, whatever their shapes, sizes and angles. Each kind of shape gets
// a job, and then they're mixed.
static void test_drawn_jobs(bool is_slanted) {
  std::mt19937 generator(is_slanted);
  auto between = [&](double low, double high) { return low + (high - low) * generator() / 0x1p32; };
  const std::vector<std::string> kinds{"strips", "frames", "L shapes", "cards", "arcs", "of all kinds"};
  for (int kind = 0; kind < 6; kind++) {
    std::vector<Piece> pieces = pieces_of(between(10, 40), [&](int i) {
      double width = between(20, 100), height = between(20, 100), thickness = between(0.5, 3);
      Piece shapes[]{strip(thickness, height), frame(width, height, thickness),
                     ell(width, height, thickness), card(thickness, height),
                     arc(width, height / 40, thickness)};
      return slanted(shapes[kind < 5 ? kind : i % 5], is_slanted ? between(0, 2 * M_PI) : 0);
    });

    std::string name = kinds[kind] + (is_slanted ? ", drawn at any angle" : ", drawn upright");
    check(name, pieces, between(1, 17), 10);
  }
}

int main() {
  test_known_jobs();
  test_a_least_detail_gets_every_order();
  test_drawn_jobs(false);
  test_drawn_jobs(true);
  return has_failed;
}
