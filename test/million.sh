#!/bin/sh
# Tests run vector code a lane at a time, so this builds the check with real vector instructions:
# once with the widest that the processor has, and once without AVX-512.
set -e
mkdir -p tmp
stet build bench/check.stet -o tmp/check
tmp/check
stet build bench/check.stet --no-avx512 -o tmp/check
tmp/check
