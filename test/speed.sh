#!/bin/sh
set -eu
# Times awkward shapes from C++. It runs beside hosts.sh, and so has its own build.

stet build --lib c sheet_packer.stet -o dist/speed
cd dist/speed
cc -O2 -c sheet_packer_rt.c sheet_packer_try.c
c++ -std=c++17 -O2 -Wall -Wextra -Werror -I. ../../hosts/cpp/test_speed.cpp ./*.o libsheet_packer.a \
  -pthread -o test_speed
./test_speed
