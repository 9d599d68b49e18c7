#!/bin/sh
# Runs test/nearby_carrier.py on the shapes that are hardest to rank, with the loads spread evenly and
# then with 4,000 of them at one shipper. It takes a few minutes. Run `stet build` first.
set -e
cd "$(dirname "$0")/.."
for shape in one_lane many_lanes mesh chain; do
  for busiest in 0 4000; do
    echo "$shape, $busiest"
    PORT=${PORT:-8090} PROGRAM=tmp/main test/nearby_carrier.py $shape $busiest
  done
done
