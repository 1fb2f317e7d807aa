#!/bin/sh
set -eu
# Times awkward shapes from C++. It runs beside hosts.sh, and so builds in a folder of its own.

out=dist/speed
. hosts/cpp/build.sh

build test_speed
"$out/test_speed"
