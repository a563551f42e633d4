#!/bin/sh
# Releases README.md's examples as a user would. That mustn't have to prove any of this package
# again, as it does if a `pub` function has a `proved require`.
set -eu

package=$PWD
scratch=$(mktemp -d)
trap 'rm -rf "$scratch"' EXIT

stet new "$scratch/user" tool empty > /dev/null
cd "$scratch/user"
stet add "$package" editor/allowed > /dev/null
for example in 1 2 3; do
  awk -v wanted=$example '/^```/ { inside = /stet/ && ++count == wanted; next } inside' \
    "$package/README.md" > src/main.stet
  stet release > release.txt 2>&1 || { cat release.txt; exit 1; }
  if grep '^Proved' release.txt; then
    echo "a user's release had to prove claims of this package"
    exit 1
  fi

  out/main >> printed.txt
done

diff - printed.txt <<'END'
[heading, list]
[paragraph, list]
the paste doesn't fit at [1]: at its node 0, expected paragraph or list but found heading
[paragraph, figure, image, text]
[paragraph, figure, paragraph]
[0] [2]
[image]
centered [0]
END
