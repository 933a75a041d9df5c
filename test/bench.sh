#!/bin/sh
# Runs the scripts that have limits in seconds. Those are for the package as `stet build` makes it,
# and a script that's directly in test/ gets a development build, which is about half as fast.
set -e

folder=$(mktemp -d)
trap 'rm -rf "$folder"' EXIT
for script in bench/*.stet; do
  stet build "$script" -o "$folder/script"
  "$folder/script"
done
