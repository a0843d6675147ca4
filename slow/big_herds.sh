#!/bin/sh
# Runs test/many_weights.py on herds that take minutes to load. Run it from the project's top, after
# `stet build`. Each herd gets a new development database.
set -eu
unset DATABASE_URL
folder=$(mktemp -d)
trap 'rm -rf "$folder"' EXIT
export PROGRAM="$PWD/tmp/main" PORT="${PORT:-8091}"
export URL="http://127.0.0.1:$PORT"

check() {
  echo "$1 cows, weighed every $2 days"
  COWS=$1 DAYS_APART=$2 SECONDS_ALLOWED=$3 DATA="$folder/$1-$2" \
    kit/bin/with-database test/many_weights.py
}

check 1500 7 15
check 300 1 15

# With 9.3 million weights, this is also past a request's usual limits on memory and time.
check 1500 1 120
