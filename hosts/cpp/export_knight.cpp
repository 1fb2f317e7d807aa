// A small export tool. It packs a toy knight's pieces, prints where each went, and draws the sheets.
#include <cmath>
#include <cstdio>
#include <fstream>
#include <iostream>

#include "sheet_packer.hpp"

using namespace sheet_packer;

// A real tool would get these from its mesh. Lengths are in centimeters.
struct Model {
  std::vector<std::string> names;
  std::vector<Piece> pieces;

  void add(const std::string &name, const Piece &piece) {
    names.push_back(name);
    pieces.push_back(piece);
  }

  void add_pair(const std::string &name, Piece piece) {
    add("left " + name, piece);
    for (Point &point : piece.outline) point.x = -point.x;
    piece.twin = Twin{static_cast<std::int64_t>(pieces.size()) - 1, Mirror::left_right};
    add("right " + name, piece);
  }
};

static Ring oval(double x, double y, double width, double height) {
  Ring ring;
  for (int i = 0; i < 32; i++) {
    double angle = i * M_PI / 16;
    ring.push_back({x + width / 2 * std::cos(angle), y + height / 2 * std::sin(angle)});
  }

  return ring;
}

static Model knight() {
  const std::vector<double> quarter_turns{0, 90, 180, 270}, along_the_weave{0, 180};
  const Importance normal{1};
  Ring tunic{{4, 0}, {40, 0}, {38, 34}, {44, 52}, {30, 58}, {22, 50}, {14, 58}, {0, 52}, {6, 34}};
  Ring arm{{5, 0}, {20, 0}, {24, 26}, {28, 48}, {16, 56}, {0, 46}, {3, 26}};
  Ring leg{{9, 0}, {28, 0}, {32, 36}, {40, 70}, {22, 76}, {0, 66}, {6, 36}};
  Ring boot{{0, 0}, {28, 0}, {27, 6}, {13, 11}, {12, 28}, {0, 28}};

  Model model;
  model.add("face", {oval(0, 0, 22, 28), 560, Importance{4}});
  model.add("crest", {{{0, 1}, {0, 0.4}, {0.4, 0}, {0.8, 0.4}, {0.8, 1}}, 900, LockedScale{400}});
  model.add("tunic front", {tunic, 2200, normal, along_the_weave});
  model.add("tunic back", {tunic, 2100, Importance{0.5}, along_the_weave});
  model.add("cape", {{{0, 0}, {90, 0}, {62, 85}, {28, 85}}, 5300, Importance{0.5}, quarter_turns});
  model.add("brim", {oval(0, 0, 42, 42), 780, normal, {}, {}, {oval(0, 0, 28, 28)}});
  model.add("helmet", {oval(0, 0, 30, 30), 900, normal});
  model.add("belt", {{{0, 0}, {88, 0}, {88, 5}, {0, 5}}, 440, normal, quarter_turns});
  model.add("blade", {{{0, 0}, {62, 0}, {70, 4}, {62, 8}, {0, 8}}, 530, normal, quarter_turns});
  model.add_pair("arm", {arm, 1150, normal, quarter_turns});
  model.add_pair("leg", {leg, 2000, normal, quarter_turns});
  model.add_pair("boot", {boot, 520, normal, quarter_turns});
  model.add_pair("palm", {oval(0, 0, 11, 18), 170, Importance{2}, quarter_turns});
  for (int i = 1; i <= 6; i++) model.add("stud " + std::to_string(i), {oval(0, 0, 6, 6), 35});
  return model;
}

// A twin that's off its original would show paint that was meant for another spot.
static void warn_of_mismatches(const Model &model, const Layout &layout) {
  for (std::size_t i = 0; i < model.pieces.size(); i++) {
    double mismatch = layout.placements[i].mismatch;
    if (mismatch <= 1) continue;
    std::fprintf(stderr, "warning: %s is %.2f pixels off %s\n", model.names[i].c_str(), mismatch,
                 model.names[model.pieces[i].twin->original].c_str());
  }
}

static void draw_ring(std::ostream &svg, const Ring &ring, const Placement &placement) {
  svg << 'M';
  for (Point point : ring) {
    Point pixel = to_sheet(placement, point);
    svg << ' ' << pixel.x << ',' << pixel.y;
  }

  svg << 'Z';
}

// The sheets are side by side, with y running up.
static void draw(std::ostream &svg, const Model &model, const Layout &layout, std::int64_t size) {
  std::int64_t step = size + size / 32;
  svg << "<svg xmlns='http://www.w3.org/2000/svg' viewBox='0 0 "
      << (layout.sheets_used - 1) * step + size << ' ' << size << "'>\n";
  for (std::int64_t sheet = 0; sheet < layout.sheets_used; sheet++) {
    svg << "<g transform='translate(" << sheet * step << ' ' << size << ") scale(1 -1)'>\n"
        << "<rect width='" << size << "' height='" << size << "' fill='#222'/>\n";
    for (std::size_t i = 0; i < model.pieces.size(); i++) {
      if (layout.placements[i].sheet != sheet) continue;
      svg << "<path fill-rule='evenodd' fill='hsl(" << i * 47 % 360 << ",55%,65%)' d='";
      draw_ring(svg, model.pieces[i].outline, layout.placements[i]);
      for (const Ring &hole : model.pieces[i].holes) draw_ring(svg, hole, layout.placements[i]);
      svg << "'><title>" << model.names[i] << "</title></path>\n";
    }

    svg << "</g>\n";
  }

  svg << "</svg>\n";
}

int main(int argc, char **argv) {
  if (argc != 2) {
    std::cerr << "usage: export_knight PICTURE.svg\n";
    return 2;
  }

  Model model = knight();
  Settings settings;
  settings.sheet_size = 1024;
  settings.max_sheets = 2;
  settings.padding = 8;

  Layout layout;
  try {
    layout = pack(model.pieces, settings);
  } catch (const Refusal &refusal) {
    if (refusal.piece) std::cerr << model.names[*refusal.piece] << ": ";
    std::cerr << refusal.what() << '\n';
    return 1;
  }

  std::printf("%-12s %5s %5s %7s %7s %9s\n", "piece", "sheet", "turn", "x", "y", "pixels/cm");
  for (std::size_t i = 0; i < model.pieces.size(); i++) {
    const Placement &placement = layout.placements[i];
    std::printf("%-12s %5d %5.0f %7.1f %7.1f %9.2f\n", model.names[i].c_str(),
                static_cast<int>(placement.sheet), placement.rotation, placement.transform.target.x,
                placement.transform.target.y, std::sqrt(placement.detail));
  }

  warn_of_mismatches(model, layout);

  std::ofstream svg(argv[1]);
  draw(svg, model, layout, settings.sheet_size);
  svg.close();
  if (!svg) {
    std::cerr << "can't write " << argv[1] << '\n';
    return 1;
  }
}
