#!/bin/sh
# Builds the library for C, and runs the programs in hosts/c and README.md. It runs in the
# project's folder.
set -eu

stet build --lib c noise.stet -o dist/c

compile() {
  cc -O2 -Wall -Wextra -iquote dist/c "${2:-hosts/c}/$1.c" dist/c/noise_rt.c dist/c/libnoise.a \
    -pthread -lm -o "dist/$1"
}

compile tests
dist/tests

compile garbage
dist/garbage

compile city
dist/city 10

compile growth
dist/growth

compile regions
dist/regions

# These are the first of the scenes that slow/accuracy.sh measures.
compile accuracy
dist/accuracy 280

compile demo
dist/demo dist/map.svg > dist/demo.txt
diff hosts/c/demo.txt dist/demo.txt

# Prints the README's fenced block that has this language and is this one in order.
readme_block() {
  awk -v fence="\`\`\`$1" -v wanted="$2" '
    /^```/ { is_inside = $0 == fence && ++seen == wanted; next }
    is_inside' README.md
}

for number in 1 2; do
  readme_block c "$number" > dist/example.c
  compile example dist
  dist/example > dist/example.txt
  readme_block text "$number" | diff - dist/example.txt
done
