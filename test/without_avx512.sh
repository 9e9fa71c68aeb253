#!/bin/sh
# $PROGRAM uses the widest vectors that this machine has, but most machines have no AVX-512. So this
# builds the program without it, and compares that with the plain version too.
set -eu

project=$(dirname "$0")/..
stet build "$project/src/main.stet" --no-avx512 -o narrow
stet build "$project/test/matches_plain.stet" -o matches_plain

# It may not run a program that's in the folder which it writes to.
PROGRAM=$PWD/narrow
mkdir albums
cd albums
../matches_plain
