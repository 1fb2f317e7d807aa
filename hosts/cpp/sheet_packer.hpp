// The library's C interface, with vectors for its lists and exceptions for its failures.
// sheet_packer.h says what each field means. This needs C++17.
#pragma once

#include <cstdint>
#include <optional>
#include <stdexcept>
#include <string>
#include <variant>
#include <vector>

// Otherwise the C types are hidden, and GCC warns about every class that holds one.
#ifndef STET_HIDES_NOTHING
#define STET_HIDES_NOTHING
#endif
#include "sheet_packer.h"

namespace sheet_packer {

using Point = sheet_packer_Point;
using Placement = sheet_packer_Placement;
using Ring = std::vector<Point>;

struct Importance { double weight; };
struct LockedScale { double pixels_per_unit; };

enum class Mirror : sheet_packer_Mirror {
  unflipped = sheet_packer_Mirror_unflipped,
  left_right = sheet_packer_Mirror_left_right,
  top_bottom = sheet_packer_Mirror_top_bottom,
  both = sheet_packer_Mirror_both,
};

struct Twin {
  std::int64_t original;
  Mirror mirror = Mirror::left_right;
};

struct Pin {
  std::int64_t sheet;
  double rotation, scale;
  Point pivot, target;
  std::optional<Mirror> flip = {};
  char unused[6] = {};  // This leaves no padding, so pins from a layout can be compared as bytes.
};

struct Piece {
  Ring outline;
  double surface_area = 0;
  std::variant<Importance, LockedScale, Pin> sizing = Importance{1};
  std::vector<double> rotations = {};
  std::optional<Twin> twin = {};
  std::vector<Ring> holes = {};
};

struct Settings {
  std::int64_t sheet_size = 0;
  std::int64_t max_sheets = 1;
  std::int64_t padding = 0;
  std::optional<double> max_detail = {};
  std::optional<double> min_detail = {};
  std::int64_t margin = 0;
};

struct Layout {
  std::vector<Placement> placements;
  std::int64_t sheets_used;
  std::optional<double> detail;
};

// The job had a mistake in it, or there wasn't room for it.
struct Refusal : std::runtime_error {
  Refusal(const std::string &message, int kind, std::optional<std::int64_t> piece)
      : std::runtime_error(message), kind(kind), piece(piece) {}

  int kind;  // One of the sheet_packer_Problem_ constants.
  std::optional<std::int64_t> piece;
};

namespace internal {

// Owns all that the library allocates for one job, and frees it however the job ends.
class Heap {
 public:
  Heap() = default;
  Heap(const Heap &) = delete;
  Heap &operator=(const Heap &) = delete;
  ~Heap() { sheet_packer_free_heap(&heap_); }
  sheet_packer_Heap *get() { return &heap_; }

 private:
  sheet_packer_Heap heap_{};
};

inline void throw_if_stopped(sheet_packer_TryStatus status) {
  if (status != sheet_packer_RETURNED) throw std::runtime_error(sheet_packer_stopped());
}

// A capacity of 0 tells the library to read the items in place, and never to change or free them.
template <class List, class Item>
List borrow(const std::vector<Item> &items) {
  return List{const_cast<Item *>(items.data()), items.size(), 0};
}

// The result points into `piece` and `holes`.
inline sheet_packer_Piece borrow(const Piece &piece, std::vector<sheet_packer_PointList> &holes) {
  for (const Ring &hole : piece.holes) holes.push_back(borrow<sheet_packer_PointList>(hole));

  sheet_packer_Piece raw{};
  raw.outline = borrow<sheet_packer_PointList>(piece.outline);
  raw.holes = borrow<sheet_packer_PointListList>(holes);
  raw.surface_area = piece.surface_area;
  raw.rotations = borrow<sheet_packer_F64List>(piece.rotations);
  if (const auto *locked = std::get_if<LockedScale>(&piece.sizing)) {
    raw.sizing.kind = sheet_packer_Sizing_locked_scale;
    raw.sizing.locked_scale = locked->pixels_per_unit;
  } else if (const auto *pin = std::get_if<Pin>(&piece.sizing)) {
    raw.sizing.kind = sheet_packer_Sizing_pinned;
    raw.sizing.pinned = {pin->sheet, pin->rotation, pin->scale, pin->pivot, pin->target, {}};
    if (pin->flip) raw.sizing.pinned.flip = {true, static_cast<sheet_packer_Mirror>(*pin->flip)};
  } else {
    raw.sizing.kind = sheet_packer_Sizing_importance;
    raw.sizing.importance = std::get<Importance>(piece.sizing).weight;
  }

  if (piece.twin) {
    raw.twin.is_some = true;
    raw.twin.value.original = piece.twin->original;
    raw.twin.value.mirror = static_cast<sheet_packer_Mirror>(piece.twin->mirror);
  }

  return raw;
}

inline Refusal refusal_for(const sheet_packer_Problem &problem, Heap &heap) {
  sheet_packer_Text message;
  throw_if_stopped(sheet_packer_try_describe(heap.get(), &problem, &message));
  sheet_packer_IntOrNone piece = sheet_packer_piece_at_fault(&problem);
  return Refusal(std::string(message.data, message.size), problem.kind,
                 piece.is_some ? std::optional(piece.value) : std::nullopt);
}

}  // namespace internal

// Returns a placement for each piece, or throws a Refusal. If the library has to stop, as when
// memory runs out, it throws a plain std::runtime_error. Several threads may call this at once.
inline Layout pack(const std::vector<Piece> &pieces, const Settings &settings) {
  std::vector<std::vector<sheet_packer_PointList>> holes(pieces.size());
  std::vector<sheet_packer_Piece> raw_pieces;
  for (std::size_t i = 0; i < pieces.size(); i++) {
    raw_pieces.push_back(internal::borrow(pieces[i], holes[i]));
  }

  sheet_packer_Settings raw_settings{};
  raw_settings.sheet_size = settings.sheet_size;
  raw_settings.max_sheets = settings.max_sheets;
  raw_settings.padding = settings.padding;
  raw_settings.margin = settings.margin;
  if (settings.max_detail) raw_settings.max_detail = {true, *settings.max_detail};
  if (settings.min_detail) raw_settings.min_detail = {true, *settings.min_detail};

  internal::Heap heap;
  sheet_packer_LayoutOrProblem result;
  internal::throw_if_stopped(sheet_packer_try_pack(
      heap.get(), {raw_pieces.data(), raw_pieces.size()}, &raw_settings, &result));
  if (result.kind == sheet_packer_LayoutOrProblem_failed) {
    throw internal::refusal_for(result.failed, heap);
  }

  const sheet_packer_PlacementList &placements = result.ok.placements;
  const sheet_packer_F64OrNone &detail = result.ok.detail;
  return {{placements.data, placements.data + placements.size},
          result.ok.sheets_used,
          detail.is_some ? std::optional(detail.value) : std::nullopt};
}

// Returns where a point of a flattened piece lies on its sheet, in pixels.
inline Point to_sheet(const Placement &placement, Point point) {
  return sheet_packer_to_sheet(&placement, &point);
}

// Returns the pin that keeps a piece just where it was placed.
inline Pin pin_of(const Placement &placement) {
  sheet_packer_Pin raw = sheet_packer_pin_of(&placement);
  return {raw.sheet, raw.rotation, raw.scale, raw.pivot, raw.target, Mirror{raw.flip.value}};
}

}  // namespace sheet_packer
