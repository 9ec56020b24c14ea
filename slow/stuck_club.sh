#!/bin/sh
# Checks that a club which was stuck under the last release that ended ballots could stop works
# again under this one. It builds both, which takes a few minutes.
set -e
cd "$(dirname "$0")/.."
earlier=$(mktemp -d)
trap 'rm -rf "$earlier"' EXIT
git archive 9235f11 | tar -x -C "$earlier"
(cd "$earlier" && stet build)
stet build
EARLIER_PROGRAM="$earlier/tmp/main" PROGRAM="$PWD/tmp/main" PORT=${PORT:-8731} test/long_history.py
echo "The stuck club held a ballot."
