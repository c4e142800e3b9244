#!/bin/sh
# Checks a state with 675,000 blocks, about as many as Texas. Set PROGRAM to the full path of an
# optimized build: a development build rechecks a whole IdMap at each addition, which is quadratic.
set -e
script="$(cd "$(dirname "$0")/../test" && pwd)/large_state.py"
folder=$(mktemp -d)
trap 'rm -r "$folder"' EXIT
cd "$folder"
"$script" 150
