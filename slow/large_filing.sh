#!/bin/sh
# Runs test/large_filing.py with 84 classes for each learner, which is five million in all.
# Run it from the project's top, after `stet build`.
set -eu
top=$PWD
scratch=$(mktemp -d)
trap 'rm -rf "$scratch"' EXIT
cd "$scratch"

# The script alters tables, so it mustn't be given a database that's in use.
unset DATABASE_URL TIME_ZONE
export DATA="$scratch/data" PORT="${PORT:-8091}" PROGRAM="$top/tmp/main"
"$top/kit/bin/with-database" "$top/test/large_filing.py" 84
echo passed
