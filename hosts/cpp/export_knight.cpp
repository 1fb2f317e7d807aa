// A small export tool. It packs a toy knight's pieces, prints where each went, and draws the sheets.
#include <cmath>
#include <cstdio>
#include <fstream>
#include <iostream>

#include "knight.hpp"
#include "sheet_packer.hpp"

using namespace sheet_packer;

// A twin that's off its original would show paint that was meant for another spot.
static void warn_of_mismatches(const Model &model, const Layout &layout) {
  for (std::size_t i = 0; i < model.pieces.size(); i++) {
    double mismatch = layout.placements[i].mismatch;
    if (mismatch <= 1) continue;
    std::fprintf(stderr, "warning: %s is %.2f pixels off %s\n", model.names[i].c_str(), mismatch,
                 model.names[model.pieces[i].twin->original].c_str());
  }
}

static void draw_ring(std::ostream &svg, const Ring &ring, const Placement &placement) {
  svg << 'M';
  for (Point point : ring) {
    Point pixel = to_sheet(placement, point);
    svg << ' ' << pixel.x << ',' << pixel.y;
  }

  svg << 'Z';
}

// The sheets are side by side, with y running up.
static void draw(std::ostream &svg, const Model &model, const Layout &layout, std::int64_t size) {
  std::int64_t step = size + size / 32;
  svg << "<svg xmlns='http://www.w3.org/2000/svg' viewBox='0 0 "
      << (layout.sheets_used - 1) * step + size << ' ' << size << "'>\n";
  for (std::int64_t sheet = 0; sheet < layout.sheets_used; sheet++) {
    svg << "<g transform='translate(" << sheet * step << ' ' << size << ") scale(1 -1)'>\n"
        << "<rect width='" << size << "' height='" << size << "' fill='#222'/>\n";
    for (std::size_t i = 0; i < model.pieces.size(); i++) {
      if (layout.placements[i].sheet != sheet) continue;
      svg << "<path fill-rule='evenodd' fill='hsl(" << i * 47 % 360 << ",55%,65%)' d='";
      draw_ring(svg, model.pieces[i].outline, layout.placements[i]);
      for (const Ring &hole : model.pieces[i].holes) draw_ring(svg, hole, layout.placements[i]);
      svg << "'><title>" << model.names[i] << "</title></path>\n";
    }

    svg << "</g>\n";
  }

  svg << "</svg>\n";
}

int main(int argc, char **argv) {
  if (argc != 2) {
    std::cerr << "usage: export_knight PICTURE.svg\n";
    return 2;
  }

  Model model = knight();
  Settings settings;
  settings.sheet_size = 1024;
  settings.max_sheets = 2;
  settings.padding = 8;

  Layout layout;
  try {
    layout = pack(model.pieces, settings);
  } catch (const Refusal &refusal) {
    if (refusal.piece) std::cerr << model.names[*refusal.piece] << ": ";
    std::cerr << refusal.what() << '\n';
    return 1;
  }

  std::printf("%-12s %5s %5s %7s %7s %9s\n", "piece", "sheet", "turn", "x", "y", "pixels/cm");
  for (std::size_t i = 0; i < model.pieces.size(); i++) {
    const Placement &placement = layout.placements[i];
    std::printf("%-12s %5d %5.0f %7.1f %7.1f %9.2f\n", model.names[i].c_str(),
                static_cast<int>(placement.sheet), placement.rotation, placement.transform.target.x,
                placement.transform.target.y, std::sqrt(placement.detail));
  }

  warn_of_mismatches(model, layout);

  std::ofstream svg(argv[1]);
  draw(svg, model, layout, settings.sheet_size);
  svg.close();
  if (!svg) {
    std::cerr << "can't write " << argv[1] << '\n';
    return 1;
  }
}
