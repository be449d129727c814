#!/bin/sh
# Releases new programs that add this package, and checks what they print. Each one proves the
# package's claims again, and a proof that passes here can fail there. It takes some minutes.

set -eu
package=$(cd "$(dirname "$0")/.." && pwd)
scratch=$(mktemp -d)
trap 'rm -rf "$scratch"' EXIT

# release NAME OUTPUT: releases the program on standard input, which has to print OUTPUT.
release() (
  echo "releasing $1"
  source=$(cat)
  cd "$scratch"
  stet new "$1" tool > /dev/null
  cd "$1"
  rm -r test src/*
  stet add "$package" local/copies > /dev/null
  printf '%s\n' "$source" > src/main.stet
  stet release
  printed=$(out/main)
  if [ "$printed" != "$2" ]; then
    printf '%s printed:\n%s\nand should have printed:\n%s\n' "$1" "$printed" "$2"
    exit 1
  fi
)

# readme_block LANGUAGE NUMBER: that one of README.md's blocks in this language, counting from 1.
readme_block() {
  awk -v start="\`\`\`$1" -v number="$2" \
    'inside && /^```/ { exit } inside; $0 == start && ++seen == number { inside = 1 }' \
    "$package/README.md"
}

# README.md's first example, with the lines on standard input added to its main.
readme_and() {
  readme_block stet 1 | sed '$d'
  cat
  echo '}'
}

for number in $(seq "$(grep -c '^```stet$' "$package/README.md")"); do
  readme_block stet "$number" | release "readme_$number" "$(readme_block text "$number")"
done

readme_and <<'END' | release batches "$(readme_block text 1; echo 1 1 1)"
  rename: copies.Change = :update("customers", "7", [("name", :text("Ann"))])
  alone = shop.plan(rename)
  planned = shop.plan_batch([rename])
  applied = shop.apply_batch([rename])
  Console.print("{alone.size} {planned.size} {applied.size}")
END

# shop_and COUNT VALUE: a program that loads an empty order with this count, and prints the value.
shop_and() {
  cat <<END
import local/copies { Dataset, Field, Schema, Table }

fn main() {
  var shop = Dataset(Schema([
    Table("orders", [Field.count("lines", children: "lines", link: "order")]),
    Table("lines", [Field.link("order", to: "orders")]),
  ]))

  shop.load("orders", "1", [("lines", :int($1))])
  Console.print("{$2}")
}
END
}

# What's proved depends on what a program reaches, so each call is also released by itself.
line=':insert("lines", "a", [("order", :int(1))])'
shop_and 5 'shop.audit().findings.size' | release audit 1
shop_and 5 'shop.audit().origins(copies.Cell("orders", "1", "lines")).size' | release origins 1
shop_and 5 'shop.repair().size' | release repair 1
shop_and 0 "shop.plan($line).size" | release plan 1
shop_and 0 "shop.apply($line).size" | release apply 1
shop_and 0 "shop.plan_batch([$line]).size" | release plan_batch 1
shop_and 0 "shop.apply_batch([$line]).size" | release apply_batch 1

# A program's own claims can rest on the package's.
{
  shop_and 5 "is_clean_after(edit shop, $line)"
  cat <<'END'

fn is_clean_after(edit shop: Dataset, change: copies.Change) -> Bool {
  claim if succeeds { result }

  _ = shop.repair()
  _ = shop.apply(change)
  shop.audit().is_clean()
}
END
} | release claims true

echo "all released"
