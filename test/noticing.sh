#!/bin/sh
# A script in Stet isn't optimized, and these checks do too much fitting for that.
set -e
folder=$(mktemp -d)
trap 'rm -rf "$folder"' EXIT
stet build optimized/noticing.stet -o "$folder/noticing" --quiet
"$folder/noticing"
