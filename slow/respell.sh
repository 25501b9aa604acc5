#!/bin/sh
# Runs test/respell.py with more searches than one change could rewrite. Run `stet build` first.
set -e
top=$(cd "$(dirname "$0")/.." && pwd)
scratch=$(mktemp -d)
trap 'rm -rf "$scratch"' EXIT
cd "$scratch"
PROGRAM="$top/tmp/main" PORT="${PORT:-7390}" "$top/test/respell.py" 3000
