#!/bin/sh
# Builds the library for C++ as README.md does, and runs the C++ tests, that page's examples, the demo
# and the benchmark.
set -eu

# Each of these folders gets a build of the library, and the programs that are linked with it. The
# narrow one has no AVX-512, or a processor that does would never run the code that most others do.
widest=dist/test
narrow=dist/test-narrow

# Takes one of those folders, and then any more flags for stet. Each function here runs in a
# subshell, so that it can't set a variable of the script's.
build_library() (
  folder=$1
  shift
  stet release layer_blend.stet --lib c --freestanding -o "$folder" --no-tests "$@"
  cc -O2 -ffreestanding -fPIC -c "$folder/layer_blend_rt.c" -o "$folder/rt.o"
)

# Takes the folder and a program's source file, and then any more flags for the compiler.
compile() (
  folder=$1 file=$2
  shift 2
  c++ -std=c++17 -O2 -Wall -Wextra -Werror -I"$folder" -Ihosts/cpp "$file" \
    "$folder/rt.o" "$folder/liblayer_blend.a" -pthread -o "$folder/$(basename "$file" .cpp)" "$@"
)

# These run on each version of the vector code.
tests="example_tests random_tests refusal_tests memory_tests thread_tests jump_tests"

compile_tests() (
  for name in $tests; do compile "$1" "hosts/cpp/tests/$name.cpp"; done
)

# Takes the folder, and then any arguments for the tests.
run_tests() (
  folder=$1
  shift
  for name in $tests; do "$folder/$name" "$@"; done
)

# The three runs of the tests go side by side. None is left running if another fails.
trap wait EXIT

build_library "$narrow" --no-avx512
(compile_tests "$narrow"; run_tests "$narrow") &
jobs=$!

build_library "$widest"
compile_tests "$widest"
run_tests "$widest" &
jobs="$jobs $!"
run_tests "$widest" --no-avx &
jobs="$jobs $!"

# With the header and the library in it, a plug-in has nothing to allocate with, and nowhere to keep
# a thread's state. The flags leave out what the compiler would import for itself.
compile "$widest" hosts/cpp/tests/plugin.cpp -fPIC -shared -nostartfiles -fno-exceptions -fno-stack-protector
imports=$(nm --dynamic --undefined-only --just-symbols --without-symbol-versions "$widest/plugin" | xargs)
thread_locals=$(readelf --syms --wide "$widest/plugin" | awk '$4 == "TLS" { print $8 }' | sort -u | xargs)
if [ "$imports" != "memmove memset" ] || [ "$thread_locals" != own ]; then
  echo "The plug-in imports: $imports. Its thread-local variables are: $thread_locals." >&2
  exit 1
fi

compile "$widest" hosts/cpp/tests/plugin.cpp -fPIC -shared
compile "$widest" hosts/cpp/tests/plugin_tests.cpp -ldl
"$widest/plugin_tests" "$widest/plugin"

for headers in "-include bits/stdc++.h" "-include cstdio" ""; do
  compile "$widest" hosts/cpp/tests/macro_tests.cpp $headers
  "$widest/macro_tests"
done

# README.md's later examples go at the end of its first one's main, which has to print what it shows.
blocks_in_readme() (
  sed -n "/^\`\`\`$1\$/,/^\`\`\`\$/p" README.md | grep -v '^```'
)

{ blocks_in_readme cpp | grep -v '^}$'; echo '}'; } > "$widest/example.cpp"
compile "$widest" "$widest/example.cpp"
"$widest/example" > "$widest/example.txt"
blocks_in_readme text | diff - "$widest/example.txt"

compile "$widest" hosts/cpp/demo.cpp
"$widest/demo" "$widest/demo.ppm" > "$widest/demo.txt"
grep -q '^off a corner  *changed 60 x 76 at (0, 440)$' "$widest/demo.txt"
grep -q '^far away  *changed 0 x 0 at (0, 0)$' "$widest/demo.txt"
grep -q '^brush  *changed 64 x 64 at (40, 0)$' "$widest/demo.txt"
grep -q '^eraser  *changed 60 x 60 at (40, 4)$' "$widest/demo.txt"
grep -q '^alpha lock  *changed 60 x 60 at (40, 4)$' "$widest/demo.txt"
grep -q '^behind  *changed 50 x 50 at (54, 0)$' "$widest/demo.txt"
grep -q '^a filled square  *changed 104 x 104 at (598, 398)$' "$widest/demo.txt"
grep -q '^turned around  *changed 96 x 96 at (602, 242)$' "$widest/demo.txt"
grep -q '^its reflection  *changed 104 x 52 at (598, 342)$' "$widest/demo.txt"

for job in $jobs; do wait "$job"; done

# This replaces a program that those jobs ran, so it has to come after them.
compile "$widest" hosts/cpp/tests/jump_tests.cpp -O0
"$widest/jump_tests"

compile "$widest" hosts/cpp/bench.cpp
"$widest/bench"
