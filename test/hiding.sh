#!/bin/sh
# A script in Stet isn't optimized, and these checks do too much fitting for that.
set -e
folder=$(mktemp -d)
trap 'rm -rf "$folder"' EXIT
stet build optimized/hiding.stet -o "$folder/hiding" --quiet
"$folder/hiding"
