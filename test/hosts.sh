#!/bin/sh
set -eu
# Builds the library, and runs each C++ program against it. It runs in the package's folder.

stet build --lib c sheet_packer.stet -o dist/c
(cd dist/c && cc -O2 -c sheet_packer_rt.c sheet_packer_try.c)

build() {
  c++ -std=c++17 -O2 -Wall -Wextra -Werror -Idist/c "hosts/cpp/$1.cpp" \
    dist/c/*.o dist/c/libsheet_packer.a -pthread -o "dist/$1"
}

build test_interface
dist/test_interface

build test_long_twins
dist/test_long_twins

build export_knight
dist/export_knight dist/knight.svg > dist/knight.txt
cat dist/knight.txt
test "$(grep -c '<path' dist/knight.svg)" = 23
grep -q '^crest .* 10\.67$' dist/knight.txt  # It's locked, so its detail doesn't depend on the packing.

# The numbers are the pieces, the sheet size, the sheets, the padding and the least percent filled.
build test_large
dist/test_large 200 1024 2 4 75
dist/test_large 3000 4096 2 8 75
dist/test_large 50 65536 1 16 55
