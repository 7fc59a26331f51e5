#!/bin/sh
# Builds the library for C++ as README.md does, and runs the C++ tests, demo and benchmark.
set -eu

build_library() {
  out=dist/$1
  shift
  stet release layer_blend.stet --lib c --freestanding -o "$out" --no-tests "$@"
  cc -O2 -ffreestanding -fPIC -c "$out/layer_blend_rt.c" -o "$out/rt.o"
}

# Takes a program's name, and then any more flags for the compiler.
compile() {
  name=$1
  shift
  c++ -std=c++17 -O2 -Wall -Wextra -Werror -I"$out" "hosts/cpp/$name.cpp" \
    "$out/rt.o" "$out/liblayer_blend.a" -pthread -o "$out/$name" "$@"
}

run() {
  name=$1
  shift
  compile "$name"
  "$out/$name" "$@"
}

# The three runs of the tests go side by side. None is left running if another fails.
trap wait EXIT

# A processor with AVX-512 would otherwise never run the code that most others do.
build_library test-narrow --no-avx512
run tests &
narrow=$!

build_library test
compile tests
"$out/tests" &
widest=$!

# This runs the SSE code, which is all that a processor without AVX2 has.
"$out/tests" --no-avx &
sse=$!

# With the header and the library in it, a plug-in has nothing to allocate with, and nowhere to keep
# a thread's state. The flags leave out what the compiler would import for itself.
compile plugin -fPIC -shared -nostartfiles -fno-exceptions -fno-stack-protector
imports=$(nm --dynamic --undefined-only --just-symbols --without-symbol-versions "$out/plugin" | xargs)
thread_locals=$(readelf --syms --wide "$out/plugin" | awk '$4 == "TLS" { print $8 }' | sort -u | xargs)
if [ "$imports" != "memmove memset" ] || [ "$thread_locals" != own ]; then
  echo "The plug-in imports: $imports. Its thread-local variables are: $thread_locals." >&2
  exit 1
fi

compile plugin -fPIC -shared
compile plugin_tests -ldl
"$out/plugin_tests" "$out/plugin"

for level in -O0 -O2; do
  compile jump_tests $level
  "$out/jump_tests"
done

for headers in "-include bits/stdc++.h" "-include cstdio" ""; do
  compile macro_tests $headers
  "$out/macro_tests"
done

run demo "$out/demo.ppm" > "$out/demo.txt"
grep -q '^off a corner  *changed 60 x 76 at (0, 440)$' "$out/demo.txt"
grep -q '^far away  *changed 0 x 0 at (0, 0)$' "$out/demo.txt"
grep -q '^brush  *changed 64 x 64 at (40, 0)$' "$out/demo.txt"
grep -q '^eraser  *changed 60 x 60 at (40, 4)$' "$out/demo.txt"
grep -q '^alpha lock  *changed 60 x 60 at (40, 4)$' "$out/demo.txt"
grep -q '^behind  *changed 50 x 50 at (54, 0)$' "$out/demo.txt"
grep -q '^a filled square  *changed 104 x 104 at (598, 398)$' "$out/demo.txt"
grep -q '^turned around  *changed 96 x 96 at (602, 242)$' "$out/demo.txt"
grep -q '^its reflection  *changed 104 x 52 at (598, 342)$' "$out/demo.txt"

for job in $narrow $widest $sse; do wait "$job"; done
run bench
