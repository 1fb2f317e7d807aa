# Builds the library in the folder $out, and defines `build` for the programs that call it. The
# scripts in test/ set $out and then source this, from the package's folder.

stet build --lib c sheet_packer.stet -o "$out/c"
(cd "$out/c" && cc -O2 -c sheet_packer_rt.c sheet_packer_try.c)

# Builds the program $out/$1. Its source is in hosts/cpp, unless $2 is another folder.
build() {
  c++ -std=c++17 -O2 -Wall -Wextra -Werror -I"$out/c" -Ihosts/cpp "${2:-hosts/cpp}/$1.cpp" \
    "$out"/c/*.o "$out/c/libsheet_packer.a" -pthread -o "$out/$1"
}
