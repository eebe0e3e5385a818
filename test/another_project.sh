#!/bin/sh
# Adds the package to a new project, where Stet allows less than it does in this one. The pages'
# examples, the demo, the benchmarks and the tests in tests/ all have to work there.
set -eu

package=$(pwd)
project=$(mktemp -d)
trap 'rm -rf "$project"' EXIT
cd "$project"
stet new . tool empty
stet add "$package" stats/additive

# Prints a page's code in the given language. Each page has one example, and what it prints.
code_in() {
  awk -v fence="\`\`\`$2" '
    $0 == "```" { is_inside = 0 }
    is_inside { print }
    $0 == fence { is_inside = 1 }
  ' "$package/$1"
}

for page in README.md docs/splits.md docs/references.md; do
  code_in $page stet > src/main.stet
  code_in $page text > expected.txt
  stet run > printed.txt
  diff expected.txt printed.txt
done

# Every public type can be printed, apart from those that keep fields private.
{
  echo 'import stats/additive'
  sed -n 's/^pub type \([A-Za-z]*\) = .*/\1/p' "$package/additive.stet" |
    grep -vxE 'Column|Dataset|Term|Model|Effect' |
    awk '{ printf "\npub fn text_%d(value: additive.%s) -> Text { \"{value}\" }\n", NR, $0 }'
} > src/printing.stet
grep -q additive.Prediction src/printing.stet
stet check src/printing.stet

mkdir demo bench tests
for file in "$package"/demo/* "$package"/bench/* "$package"/tests/*; do
  sed 's|^import additive|import stats/additive|' "$file" > "${file#"$package"/}"
done

stet check bench/detail.stet
stet check bench/main.stet
stet check bench/splits.stet
stet check bench/stores.stet
stet test demo
stet test tests
