#!/bin/sh
# Adds the package to a new program, as a user would. Each of README.md's examples has to print
# what its comments say, and proving it mustn't run the package's proofs again.
set -eu

package=$PWD
folder=$(mktemp -d)
trap 'rm -rf "$folder"' EXIT

cd "$folder"
stet new user tool empty
cd user
stet add "$package" local/recurrence

for example in $(seq "$(grep -c '^```stet$' "$package/README.md")"); do
  awk -v wanted="$example" '
    /^```/ { is_inside = $0 == "```stet" && ++seen == wanted; next }
    is_inside
  ' "$package/README.md" > src/main.stet

  sed -n 's|.*Console\.print.*  // ||p' src/main.stet > expected.txt
  test -s expected.txt
  stet run src/main.stet > printed.txt
  diff expected.txt printed.txt

  stet prove -v > proved.txt 2>&1 || { cat proved.txt; exit 1; }
  if grep '^deps/' proved.txt; then
    echo "An importer had to prove the package's claims. AGENTS.md says what causes that." >&2
    exit 1
  fi
done
