#!/bin/sh
# Runs all the tests on a copy of the project, once for each Python that it might be built with.
# Usage, from the project's top: slow/pythons.sh FOLDER..., where each folder has a python3.
set -eu
: "${1:?name a folder that has a python3}"

copy=$(mktemp -d)
trap 'rm -rf "$copy"' EXIT
cp -R package.stet requirements.txt src test "$copy"
for folder in "$@"; do
  "$folder/python3" --version
  (cd "$copy" && PATH="$folder:$PATH" stet test --thorough --scripts)
done
