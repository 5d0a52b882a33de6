#!/bin/sh
# Runs test/large.py on five million pictures, with the built program, $PROGRAM. It takes minutes.
set -eu

script=$(cd "$(dirname "$0")/../test" && pwd)/large.py
folder=$(mktemp -d)
trap 'rm -r "$folder"' EXIT
cd "$folder"
python3 "$script" 5000000
