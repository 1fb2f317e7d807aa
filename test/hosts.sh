#!/bin/sh
set -eu
# Builds the library, and runs each C++ program against it. It runs in the package's folder.

out=dist
. hosts/cpp/build.sh

# The examples in README.md have to run as they're written, and print what it shows.
rm -f dist/example[12].*
awk '
  /^```cpp/ { file = "dist/example" ++count ".cpp"; next }
  /^```text/ { file = "dist/example" count ".txt"; next }
  /^```/ { file = "" }
  file { print > file }
' README.md

for name in example1 example2; do
  build "$name" dist
  "dist/$name" > "dist/$name.out"
  diff "dist/$name.txt" "dist/$name.out"
done

for name in test_interface test_long_twins test_pins test_margin test_recorded; do
  build "$name"
  "dist/$name"
done

build export_knight
dist/export_knight dist/knight.svg > dist/knight.txt 2> dist/warnings.txt
cat dist/knight.txt
test "$(grep -c '<path' dist/knight.svg)" = 23
grep -q '^crest .* 10\.67$' dist/knight.txt  # It's locked, so its detail doesn't depend on the packing.
test ! -s dist/warnings.txt

# With the wrong flip, it warns of each twin but the palm, which is symmetric.
sed 's/Mirror::left_right/Mirror::unflipped/' hosts/cpp/knight.hpp > dist/knight.hpp
cp hosts/cpp/export_knight.cpp dist/wrong_flip.cpp
build wrong_flip dist
dist/wrong_flip dist/wrong_flip.svg > /dev/null 2> dist/warnings.txt
test "$(sed 's/[0-9][0-9.]*/N/' dist/warnings.txt)" = "\
warning: right arm is N pixels off left arm
warning: right leg is N pixels off left leg
warning: right boot is N pixels off left boot"

# The numbers are the pieces, the sheet size, the sheets, the padding and the least percent filled,
# and then perhaps a seed and a margin.
build test_large
dist/test_large 200 1024 2 4 75
dist/test_large 2000 4096 2 8 75
dist/test_large 3000 4096 2 8 75
dist/test_large 50 65536 1 16 55
dist/test_large 2000 4096 2 8 75 1 4
dist/test_large 50 65536 1 16 55 1 1000
