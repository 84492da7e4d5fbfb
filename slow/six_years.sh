#!/bin/sh
# Runs test/six_years.py with 60,000 new learners in each year.
# Run it from the project's top, after `stet build`.
set -eu
top=$PWD
scratch=$(mktemp -d)
trap 'rm -rf "$scratch"' EXIT
cd "$scratch"

# The script alters tables, so it mustn't be given a database that's in use.
unset DATABASE_URL TIME_ZONE
export DATA="$scratch/data" PORT="${PORT:-8091}" PROGRAM="$top/tmp/main"
"$top/kit/bin/with-database" "$top/test/six_years.py" 60000
echo passed
