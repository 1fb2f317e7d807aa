// Packs a generated model, and again with nearly all of it pinned. It checks each layout by measuring
// its outlines, and prints the time taken.
#include <algorithm>
#include <cassert>
#include <cmath>
#include <cstdio>
#include <cstring>
#include <map>
#include <random>

#include "measure.hpp"
#include "sheet_packer.hpp"
#include "testing.hpp"

using namespace sheet_packer;

static double area_of(const Ring &ring) {
  double doubled = 0;
  for (std::size_t i = 2; i < ring.size(); i++) {
    Point o = ring[0], a = ring[i - 1], b = ring[i];
    doubled += (a.x - o.x) * (b.y - o.y) - (b.x - o.x) * (a.y - o.y);
  }

  return std::abs(doubled) / 2;
}

// Blobs, strips and triangles, of which a few are large and most are small, as in a real model.
static std::vector<Piece> generate(int count, unsigned seed) {
  std::mt19937 generator(seed);
  auto random = [&] { return generator() / 4294967296.0; };
  std::vector<Piece> pieces;
  for (int i = 0; i < count; i++) {
    Piece piece;
    if (i % 10 == 9) {
      piece = pieces.back();
      for (Point &point : piece.outline) point.x = -point.x;
      piece.twin = Twin{i - 1};
      pieces.push_back(piece);
      continue;
    }

    double width = std::exp(3 * random() * random()), height = width * (0.4 + 0.6 * random());
    if (i % 4 == 0) {
      piece.outline = {{0, 0}, {3 * width, 0}, {3 * width, height / 2}, {0, height / 2}};
    } else if (i % 4 == 1) {
      piece.outline = {{0, 0}, {2 * width, 0}, {2 * width * random(), 2 * height}};
    } else {
      double lobes = 2 + generator() % 3, phase = 6 * random();
      for (int corner = 0; corner < 40; corner++) {
        double angle = corner * M_PI / 20, radius = 1 + 0.25 * std::sin(lobes * angle + phase);
        piece.outline.push_back({width * radius * std::cos(angle), height * radius * std::sin(angle)});
      }
    }

    piece.surface_area = area_of(piece.outline) * (1 + 0.2 * random());
    piece.sizing = Importance{i % 7 == 0 ? 2.0 : 1.0};
    if (i % 50 == 13) piece.sizing = LockedScale{1};
    piece.rotations = i % 3 ? std::vector<double>{0, 90, 180, 270} : std::vector<double>{0, 180};
    pieces.push_back(piece);
  }

  return pieces;
}

// Returns the number of pixels that the pieces cover.
static double check(const std::vector<Piece> &pieces, const Settings &settings, const Layout &layout) {
  assert(layout.placements.size() == pieces.size() && layout.sheets_used <= settings.max_sheets);
  std::vector<Placed> placed = placed_pieces(pieces, layout);
  std::map<double, double> detail_by_importance;
  double covered = 0;
  for (std::size_t i = 0; i < pieces.size(); i++) {
    const Piece &piece = pieces[i];
    const Placement &placement = layout.placements[i];
    const Placed &out = placed[i];
    assert(0 <= out.sheet && out.sheet < layout.sheets_used);
    double leeway = settings.margin == 0 ? rounding : 0;
    assert(std::min(out.low.x, out.low.y) >= settings.margin - leeway);
    assert(std::max(out.high.x, out.high.y) <= settings.sheet_size - settings.margin + leeway);
    assert(std::count(piece.rotations.begin(), piece.rotations.end(), placement.rotation) == 1);

    double pixels = area_of(out.rings[0]), detail = pixels / piece.surface_area;
    assert(std::abs(detail / placement.detail - 1) < 1e-9);
    if (const auto *importance = std::get_if<Importance>(&piece.sizing)) {
      double first = detail_by_importance.emplace(importance->weight, detail).first->second;
      assert(std::abs(detail / first - 1) < 1e-9);
    } else if (const auto *pin = std::get_if<Pin>(&piece.sizing)) {
      Pin kept = pin_of(placement);
      assert(std::memcmp(&kept, pin, sizeof kept) == 0);
    } else {
      assert(std::abs(pixels / area_of(piece.outline) - 1) < 1e-9);
    }

    if (!piece.twin) covered += pixels;
  }

  check_apart(placed, settings.padding);
  return covered;
}

// Pins all but ten pieces that have no twins, packs again, and returns the time that took.
static double second_pass(std::vector<Piece> pieces, const Settings &settings, const Layout &first) {
  for (std::size_t i = 0; i < pieces.size(); i++) {
    if (i >= 20 || i % 10 >= 5) pieces[i].sizing = pin_of(first.placements[i]);
  }

  Timed second = timed_pack(pieces, settings);
  check(pieces, settings, second.layout);
  return second.processor_seconds;
}

int main(int argc, char **argv) {
  if (argc < 6 || argc > 8) {
    std::fputs("usage: test_large PIECES SHEET_SIZE SHEETS PADDING MIN_PERCENT_FILLED [SEED [MARGIN]]\n",
               stderr);
    return 2;
  }

  std::vector<Piece> pieces = generate(std::stoi(argv[1]), argc >= 7 ? std::stoi(argv[6]) : 1);
  Settings settings{std::stoi(argv[2]), std::stoi(argv[3]), std::stoi(argv[4])};
  if (argc == 8) settings.margin = std::stoi(argv[7]);
  Timed first = timed_pack(pieces, settings);
  double taken = first.processor_seconds;

  double room = std::pow(settings.sheet_size - 2 * settings.margin, 2) * settings.max_sheets;
  double percent = 100 * check(pieces, settings, first.layout) / room;
  std::printf("%s pieces on %s of %s pixels, padded by %s: %.1f%% filled in %.2f s\n", argv[1],
              argv[3], argv[2], argv[4], percent, taken);

  double taken_again = second_pass(pieces, settings, first.layout);
  std::printf("  and with all but ten pinned, in %.2f s\n", taken_again);

  // In a small model, the ten that are packed afresh are much of the work.
  assert(pieces.size() < 2000 || taken_again <= taken);
  return percent >= std::stod(argv[5]) ? 0 : 1;
}
