#!/bin/sh
# Runs test/strike.py with full claims, which takes about three minutes. Run `stet build` first.
set -e
top=$(cd "$(dirname "$0")/.." && pwd)
folder=$(mktemp -d)
trap 'rm -rf "$folder"' EXIT
cd "$folder"
export PROGRAM="$top/tmp/main" PORT="${PORT:-8091}"
URL="http://127.0.0.1:$PORT" python3 -B "$top/test/strike.py" 1000
