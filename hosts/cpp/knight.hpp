// The flattened pieces of a toy knight.
#pragma once

#include <cmath>

#include "sheet_packer.hpp"

using namespace sheet_packer;

// A real tool would get these from its mesh. Lengths are in centimeters.
struct Model {
  std::vector<std::string> names;
  std::vector<Piece> pieces;

  void add(const std::string &name, const Piece &piece) {
    names.push_back(name);
    pieces.push_back(piece);
  }

  void add_pair(const std::string &name, Piece piece) {
    add("left " + name, piece);
    for (Point &point : piece.outline) point.x = -point.x;
    piece.twin = Twin{static_cast<std::int64_t>(pieces.size()) - 1, Mirror::left_right};
    add("right " + name, piece);
  }
};

inline Ring oval(double x, double y, double width, double height) {
  Ring ring;
  for (int i = 0; i < 32; i++) {
    double angle = i * M_PI / 16;
    ring.push_back({x + width / 2 * std::cos(angle), y + height / 2 * std::sin(angle)});
  }

  return ring;
}

inline Model knight() {
  const std::vector<double> quarter_turns{0, 90, 180, 270}, along_the_weave{0, 180};
  const Importance normal{1};
  Ring tunic{{4, 0}, {40, 0}, {38, 34}, {44, 52}, {30, 58}, {22, 50}, {14, 58}, {0, 52}, {6, 34}};
  Ring arm{{5, 0}, {20, 0}, {24, 26}, {28, 48}, {16, 56}, {0, 46}, {3, 26}};
  Ring leg{{9, 0}, {28, 0}, {32, 36}, {40, 70}, {22, 76}, {0, 66}, {6, 36}};
  Ring boot{{0, 0}, {28, 0}, {27, 6}, {13, 11}, {12, 28}, {0, 28}};

  Model model;
  model.add("face", {oval(0, 0, 22, 28), 560, Importance{4}});
  model.add("crest", {{{0, 1}, {0, 0.4}, {0.4, 0}, {0.8, 0.4}, {0.8, 1}}, 900, LockedScale{400}});
  model.add("tunic front", {tunic, 2200, normal, along_the_weave});
  model.add("tunic back", {tunic, 2100, Importance{0.5}, along_the_weave});
  model.add("cape", {{{0, 0}, {90, 0}, {62, 85}, {28, 85}}, 5300, Importance{0.5}, quarter_turns});
  model.add("brim", {oval(0, 0, 42, 42), 780, normal, {}, {}, {oval(0, 0, 28, 28)}});
  model.add("helmet", {oval(0, 0, 30, 30), 900, normal});
  model.add("belt", {{{0, 0}, {88, 0}, {88, 5}, {0, 5}}, 440, normal, quarter_turns});
  model.add("blade", {{{0, 0}, {62, 0}, {70, 4}, {62, 8}, {0, 8}}, 530, normal, quarter_turns});
  model.add_pair("arm", {arm, 1150, normal, quarter_turns});
  model.add_pair("leg", {leg, 2000, normal, quarter_turns});
  model.add_pair("boot", {boot, 520, normal, quarter_turns});
  model.add_pair("palm", {oval(0, 0, 11, 18), 170, Importance{2}, quarter_turns});
  for (int i = 1; i <= 6; i++) model.add("stud " + std::to_string(i), {oval(0, 0, 6, 6), 35});
  return model;
}
