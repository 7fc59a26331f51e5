#!/bin/sh
# Builds the library for C++, and runs the C++ tests, demo and benchmark.
set -eu

out=dist/test
stet build layer_blend.stet --lib c -o $out
cc -O2 -c $out/layer_blend_rt.c -o $out/rt.o
cc -O2 -c $out/layer_blend_try.c -o $out/try.o

compile() {
  c++ -std=c++17 -O2 -Wall -Wextra -Werror -I$out "hosts/cpp/$1.cpp" \
    $out/rt.o $out/try.o $out/liblayer_blend.a -pthread -o "$out/$1"
}

compile tests
$out/tests

compile demo
$out/demo $out/demo.ppm > $out/demo.txt
grep -q '^off a corner  *changed 60 x 76 at (0, 324)$' $out/demo.txt
grep -q '^far away  *changed 0 x 0 at (0, 0)$' $out/demo.txt

compile bench
$out/bench 1920 1080
