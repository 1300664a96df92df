#!/bin/sh
# Builds and runs one of this folder's programs, which do too much work for a test or a script in
# Stet, since those aren't optimized. test/NAME.sh is a link to this file, and runs NAME.stet. So
# each program is a script of its own, and they run side by side.
set -e
name=$(basename "$0" .sh)
folder=$(mktemp -d)
trap 'rm -rf "$folder"' EXIT
stet build "optimized/$name.stet" -o "$folder/$name" --quiet
"$folder/$name"
