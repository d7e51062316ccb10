#!/bin/sh
# Builds the library, and runs the C++ tests against it. It runs in the package's folder.
set -eu

built=dist/test
stet build --lib c parts.stet -o $built
(cd $built && cc -O2 -c parts_rt.c parts_try.c && ar rs libparts.a parts_rt.o parts_try.o)

compile() {
  c++ -std=c++17 -O1 -Wall -Wextra -Werror -I$built "$@" $built/libparts.a -pthread
}

compile -fsanitize=address,undefined -fno-sanitize-recover=all cpp/parts_test.cpp -o $built/parts_test
$built/parts_test

compile cpp/planner.cpp -o $built/planner
cpp/planner_test.sh $built/planner
cpp/large_test.sh $built/planner

# README.md's example has to print the block that follows it.
awk '/^```/ { inside = /cpp/; next } inside' README.md >$built/example.cpp
compile -Icpp $built/example.cpp -o $built/example
$built/example >$built/printed
awk '/^```/ { inside = before == "```cpp" && /text/; if (/[a-z]/) before = $0; next } inside' \
  README.md | diff - $built/printed
