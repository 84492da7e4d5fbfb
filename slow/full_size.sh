#!/bin/sh
# Runs three of the scripts in test/ at sizes that are too slow for the gate, or just those that are
# named, as in `slow/full_size.sh six_years`. Run it from the project's top, after `stet build`.
set -eu
top=$PWD
scratch=$(mktemp -d)
trap 'rm -rf "$scratch"' EXIT
cd "$scratch"

# The scripts alter tables, so they mustn't be given a database that's in use.
unset DATABASE_URL TIME_ZONE
export PORT="${PORT:-8091}" PROGRAM="$top/tmp/main"

[ $# -gt 0 ] || set -- large_filing long_histories six_years
for name in "$@"; do
  case $name in
    large_filing) size=84 ;;            # classes for each learner, which is five million in all
    long_histories) size=--everyone ;;  # has 10,000 tests and absences too, and their year is filed
    six_years) size=60000 ;;            # new learners in each year
    *) echo "There's no full size for $name." >&2; exit 2 ;;
  esac

  DATA="$scratch/$name" "$top/kit/bin/with-database" "$top/test/$name.py" "$size"
  echo "$name passed"
done
