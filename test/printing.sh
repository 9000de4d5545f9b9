#!/bin/sh
# Prints the package's values from a program that imports it. Stet lets a package print a record of
# its own that holds text or a list, but not its importers, so the package's own tests can't tell.
set -eu

package=$PWD
folder=$(mktemp -d)
trap 'rm -rf "$folder"' EXIT

cd "$folder"
stet new user tool empty
cd user
stet add "$package" local/recurrence

cat > src/main.tests <<'END'
import local/recurrence { Solutions, forbid }

// The ways to pay 6. Coin 0 stands for being done.
fn coins<Label: Key + Copy + Owned + Shown>(label_of: fn(Int) -> Label) -> Solutions<Int, Label> {
  recurrence.solve<Int, Label>(6, (amount, edit ways) => {
    if amount == 0 { ways.add(label_of(0), 0) }
    for coin in [1, 3, 4] {
      if coin <= amount { ways.add(label_of(coin), 1, [amount - coin]) }
    }
  })
}

test "choices print with text as their labels" {
  narrowed = coins<Text>(coin => "pay {coin}").narrow([forbid("pay 3")], (a, _, b) => a == b)
  expect "{narrowed.choices(6)}" == `[Choice { label: pay 1, own_cost: 1, extra_cost: some(0) }, `
    + `Choice { label: pay 3, own_cost: 1, extra_cost: none }, `
    + `Choice { label: pay 4, own_cost: 1, extra_cost: some(0) }]`
}

test "choices print with numbers as their labels" {
  narrowed = coins<Int>(coin => coin).narrow([forbid(3)], (a, _, b) => a == b)
  expect "{narrowed.choices(6)}" == `[Choice { label: 1, own_cost: 1, extra_cost: some(0) }, `
    + `Choice { label: 3, own_cost: 1, extra_cost: none }, `
    + `Choice { label: 4, own_cost: 1, extra_cost: some(0) }]`
}
END

stet test src/main.tests
