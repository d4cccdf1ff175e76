#!/bin/sh
# Checks that both git and patch accept what the built program, $PROGRAM, prints, even for odd file
# names and line endings, and that it says when output was lost.
set -eu

fill() {
  mkdir -p "$1/my shop"
  printf "show($2)\n" > "$1/my shop/cart page.py"
  printf "show($2)\r\nshow(1)\r\n" > "$1/café.py"
  printf "\357\273\277show($2)" > "$1/no_ending.py"
}

echo 'new = True' > list
fill expected True
for apply in 'git apply --whitespace=nowarn' 'patch -s -p1 --binary'; do
  rm -rf app
  fill app "is_enabled('new')"
  "$PROGRAM" list app > first.patch 2> decisions
  test "$(wc -l < decisions)" = 3
  (cd app && GIT_CEILING_DIRECTORIES="$(dirname "$PWD")" $apply < ../first.patch)
  diff -r expected app

  "$PROGRAM" list app > second.patch 2> decisions
  test ! -s second.patch
done

# The decisions are as much a part of the answer as the patch is.
if [ -w /dev/full ]; then
  fill app "is_enabled('new')"
  status=0
  "$PROGRAM" list app > third.patch 2> /dev/full || status=$?
  test "$status" = 3
fi
