// Tests that the knight gets just the layout that's recorded here, to the last digit.
//
// These numbers guard every layout. Nearly any change to how pieces are sized, ordered, drawn or
// placed moves them, and would move other models' pieces too. Only record new ones if that's meant.
#include <cassert>
#include <cstdio>

#include "knight.hpp"
#include "sheet_packer.hpp"

using namespace sheet_packer;

struct Recorded {
  std::int64_t sheet;
  double rotation, scale;
  Point target;
};

// Where each of the knight's pieces goes, on two sheets of 1,024 with a padding of 8.
static const std::vector<Recorded> recorded{
    {0, 0, 20.01673980950439, {220.1841379045483, 743.2343573330614}},
    {0, 0, 400, {160, 200}},
    {1, 180, 9.834096475165577, {807.3501224536427, 544.1887977798017}},
    {1, 180, 6.793878466444736, {149.46532626178418, 815.0224755268973}},
    {0, 90, 6.575445442362732, {743.4564313004162, 693.8950449063229}},
    {1, 0, 9.364701836292117, {428.65873856213443, 495.65873856213443}},
    {1, 0, 10.49686691186396, {461.4530036779594, 856.4530036779594}},
    {0, 0, 9.27272861215967, {408.00005893502544, 431.1818215303992}},
    {0, 0, 9.290273998922085, {576.159589962273, 37.16109599568834}},
    {0, 270, 9.455378230839166, {757.7505904634967, 195.37529523174834}},
    {0, 270, 9.455378230839166, {757.7505904634967, 195.37529523174834}},
    {1, 90, 9.226709823823128, {350.6149733052789, 184.53419647646257}},
    {1, 90, 9.226709823823128, {350.6149733052789, 184.53419647646257}},
    {1, 90, 9.676594298954043, {845.4723201853566, 135.4723201853566}},
    {1, 90, 9.676594298954043, {845.4723201853566, 135.4723201853566}},
    {0, 0, 13.755188752515421, {403.65353813883485, 206.7966987726388}},
    {0, 0, 13.755188752515421, {403.65353813883485, 206.7966987726388}},
    {0, 0, 10.350050353860944, {31.05015106158283, 31.05015106158283}},
    {0, 0, 10.350050353860944, {976.0501510615828, 31.05015106158283}},
    {0, 0, 10.350050353860944, {992.0501510615828, 307.0501510615828}},
    {0, 0, 10.350050353860944, {492.0501510615828, 321.0501510615828}},
    {0, 0, 10.350050353860944, {563.0501510615828, 327.0501510615828}},
    {0, 0, 10.350050353860944, {634.0501510615828, 332.0501510615828}},
};

int main() {
  Layout layout = pack(knight().pieces, {1024, 2, 8});
  assert(layout.placements.size() == recorded.size() && layout.detail == 85.98349591476457);
  for (std::size_t i = 0; i < recorded.size(); i++) {
    const Placement &now = layout.placements[i];
    const Recorded &was = recorded[i];
    assert(now.sheet == was.sheet && now.rotation == was.rotation && now.scale == was.scale);
    assert(now.transform.target.x == was.target.x && now.transform.target.y == was.target.y);
  }

  std::puts("test_recorded: passed");
}
