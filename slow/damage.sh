#!/bin/sh
# Runs test/damage.py on every byte, with the built program, $PROGRAM. It takes over a minute.
set -eu

script=$(cd "$(dirname "$0")/../test" && pwd)/damage.py
folder=$(mktemp -d)
trap 'rm -r "$folder"' EXIT
cd "$folder"
python3 "$script" 1
