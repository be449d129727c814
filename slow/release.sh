#!/bin/sh
# Releases new programs that add this package, and checks what they print. Each one proves the
# package's claims again, and a proof that passes here can fail there. It takes some minutes.

set -eu
package=$(cd "$(dirname "$0")/.." && pwd)
scratch=$(mktemp -d)
trap 'rm -rf "$scratch"' EXIT

# release NAME OUTPUT: releases the program on standard input, which has to print OUTPUT.
release() (
  echo "releasing $1"
  source=$(cat)
  cd "$scratch"
  stet new "$1" tool > /dev/null
  cd "$1"
  rm -r test src/*
  stet add "$package" local/copies > /dev/null
  printf '%s\n' "$source" > src/main.stet
  stet release
  printed=$(out/main)
  if [ "$printed" != "$2" ]; then
    printf '%s printed:\n%s\nand should have printed:\n%s\n' "$1" "$printed" "$2"
    exit 1
  fi
)

# The first block of README.md that's in this language.
readme_block() {
  awk -v start="\`\`\`$1" 'inside && /^```/ { exit } inside; $0 == start { inside = 1 }' \
    "$package/README.md"
}

# README.md's first example, with the lines on standard input added to its main.
readme_and() {
  readme_block stet | sed '$d'
  cat
  echo '}'
}

readme_block stet | release readme "$(readme_block text)"

readme_and <<'END' | release batches "$(readme_block text; echo 1 1 1)"
  rename: copies.Change = :update("customers", "7", [("name", :text("Ann"))])
  alone = shop.plan(rename)
  planned = shop.plan_batch([rename])
  applied = shop.apply_batch([rename])
  Console.print("{alone.size} {planned.size} {applied.size}")
END

echo "all released"
