#!/bin/sh
# Runs each script in this folder on the built server. They take minutes, so the gate leaves them out.
set -e
cd "$(dirname "$0")/.."
stet build
export PROGRAM="$PWD/tmp/main" PORT="${PORT:-18080}"
export URL="http://127.0.0.1:$PORT"
folder=$(mktemp -d)
trap 'rm -rf "$folder"' EXIT
for script in slow/*.stet; do
  stet build "$script" --dev -o "$folder/script"
  (cd "$folder" && ./script)
  echo "$script passed"
done
