#!/bin/sh
# Adds the package to an empty program, as a user would, and runs README.md's examples there.
# `stet add` proves the guards again without proofs/found/, which takes a minute or two on a new
# machine. Run this from the package's folder.
set -eu
package=$PWD
work=$(mktemp -d)
trap 'rm -rf "$work"' EXIT
cd "$work"
stet new app tool empty > /dev/null
cd app
stet add "$package" forestry/stems > added.txt
cat added.txt
if grep -q 'may not terminate' added.txt; then exit 1; fi

# Prints README.md's nth block in some language.
block() {
  awk -v fence="\`\`\`$1" -v nth="$2" '
    /^```/ { is_inside = $0 == fence && ++seen == nth; next }
    is_inside
  ' "$package/README.md"
}

for nth in 1 2; do
  block stet $nth > src/main.stet
  stet run > printed.txt
  block text $nth | diff - printed.txt
done

cat > src/main.stet <<'END'
import forestry/stems { Mark, Price, Stand }

fn main() {
  var stand = Stand.new(100)
  stand.add([260, 240, 243, 205])
  stand.add_marked([260, 240, 243, 205], [Mark { start_cm: 0, end_cm: 50, grade: 1 }])
  stand.add([260, 240, 243, 205])
  stand.regrade(2, 250, 260, 1)
  loaded = Stand.from_bytes(stand.to_bytes())
  list = [Price { length_cm: 300, min_top_mm: 200, value: 900 }]
  loaded.each_plan(list, (_, plan) => Console.print("{plan.value} {loaded.total(list).value}"))
}
END

[ "$(stet run)" = "900 900
0 900
0 900" ]

# A `proved require` on a `pub` function would leave every user to prove the package's claims.
stet prove > proved.txt
cat proved.txt
if grep -q 'claims' proved.txt; then exit 1; fi
