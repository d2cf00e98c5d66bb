#!/bin/sh
# Repeats the measurement of accuracy that README.md states. Run it in the project's folder.
set -eu

stet build --lib c noise.stet -o dist/c
cc -O2 -Wall -Wextra -iquote dist/c hosts/c/accuracy.c dist/c/noise_rt.c dist/c/libnoise.a \
  -pthread -lm -o dist/accuracy
dist/accuracy 10000
