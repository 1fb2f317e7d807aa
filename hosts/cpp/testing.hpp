// Builds pieces, catches refusals and times calls, for the tests.
#pragma once

#include <chrono>
#include <ctime>

#include "sheet_packer.hpp"

using namespace sheet_packer;

inline Ring rectangle(double left, double bottom, double width, double height) {
  double right = left + width, top = bottom + height;
  return {{left, bottom}, {right, bottom}, {right, top}, {left, top}};
}

// Returns a rectangle that starts at (0, 0), and has as much surface as it has flat area.
inline Piece block(double width, double height) {
  return {rectangle(0, 0, width, height), width * height};
}

inline Refusal refusal_of(const std::vector<Piece> &pieces, const Settings &settings) {
  try {
    pack(pieces, settings);
  } catch (const Refusal &refusal) {
    return refusal;
  }

  throw std::logic_error("the job wasn't refused");
}

struct Timed {
  Layout layout;
  double processor_seconds;  // A busy machine doesn't add to these.
  double elapsed_seconds;
};

inline Timed timed_pack(const std::vector<Piece> &pieces, const Settings &settings) {
  auto start = std::chrono::steady_clock::now();
  std::clock_t processor_start = std::clock();
  Layout layout = pack(pieces, settings);
  double ticks = std::clock() - processor_start;
  std::chrono::duration<double> elapsed = std::chrono::steady_clock::now() - start;
  return {std::move(layout), ticks / CLOCKS_PER_SEC, elapsed.count()};
}
