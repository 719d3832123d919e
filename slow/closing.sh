#!/bin/sh
# Ends the built program, $PROGRAM, during plans that take 8 s or more. Run `stet build` first.
set -e
top=$(cd "$(dirname "$0")/.." && pwd)
folder=$(mktemp -d)
trap 'rm -r "$folder"' EXIT
cd "$folder"
PROGRAM=${PROGRAM:-$top/tmp/main} python3 "$top/test/closing.py" 1000
