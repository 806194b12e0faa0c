#!/bin/sh
# Runs test/large.py with a request from each of its 200 islets, which takes a few minutes.
# Run `stet build` first.
set -eu
top=$(cd "$(dirname "$0")/.." && pwd)

cd "$top/tmp"
PROGRAM=./main "$top/test/large.py" 200
