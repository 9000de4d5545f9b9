#!/bin/sh
# Prints the package's values from a program that imports it. Stet lets a package print a record of
# its own that holds text or a list, but not its importers, so the package's own tests can't tell.
set -eu

package=$PWD
folder=$(mktemp -d)
trap 'rm -rf "$folder"' EXIT

cd "$folder"
stet new user tool empty
cd user
stet add "$package" local/recurrence

cat > src/main.tests <<'END'
import local/recurrence { Condition, Solutions, forbid }

// The ways to pay 6. Coin 0 stands for being done.
fn coins<Label: Key + Copy + Owned + Shown>(label_of: fn(Int) -> Label) -> Solutions<Int, Label> {
  recurrence.solve<Int, Label>(6, (amount, edit ways) => {
    if amount == 0 { ways.add(label_of(0), 0) }
    for coin in [1, 3, 4] {
      if coin <= amount { ways.add(label_of(coin), 1, [amount - coin]) }
    }
  })
}

test "choices print with text as their labels" {
  narrowed = coins<Text>(coin => "pay {coin}").narrow([forbid("pay 3")], (a, _, b) => a == b)
  expect "{narrowed.choices(6)}" == `[Choice { label: pay 1, own_cost: 1, extra_cost: some(0) }, `
    + `Choice { label: pay 3, own_cost: 1, extra_cost: none }, `
    + `Choice { label: pay 4, own_cost: 1, extra_cost: some(0) }]`
}

test "choices print with numbers as their labels" {
  narrowed = coins<Int>(coin => coin).narrow([forbid(3)], (a, _, b) => a == b)
  expect "{narrowed.choices(6)}" == `[Choice { label: 1, own_cost: 1, extra_cost: some(0) }, `
    + `Choice { label: 3, own_cost: 1, extra_cost: none }, `
    + `Choice { label: 4, own_cost: 1, extra_cost: some(0) }]`
}

// Each label is shown as the tree that chooses only it is.
fn expect_printed<Label: Key + Copy + Owned + Shown>(label: Label, cost: Int) {
  solutions = recurrence.solve<Int, Label>(0, (_, edit ways) => ways.add(label, cost))
  tree = solutions.best() else panic("there's one solution")
  wanted = "Choice \{ label: {tree}, own_cost: {cost}, extra_cost: some(0) }"
  expect "{solutions.choices(0)[0]}" == wanted and "{solutions.choices(0)}" == "[{wanted}]"
}

type Move = stay | say(Text)
data Route { stops: List<Text>, toll: Int? }
data Town { name: Text }

Town is Shown {
  fn text(self) -> Text { "to {@name}" }
}

test "choices print for any label" (text: Text, letter: Char, move: Move, route: Route, cost: Int) {
  expect_printed(text, cost)
  expect_printed(letter, cost)
  expect_printed(cost < 0, cost)
  expect_printed((cost, text), cost)
  expect_printed([cost].list(), cost)
  expect_printed(move, cost)
  expect_printed(route, cost)
  expect_printed(Town { name: text }, cost)
}

test "a condition's fields print, though its test holds text or a list" {
  condition = Condition<List<Text>> { test: ["pay 1"], least: 1, most: 2 }
  expect "{condition.test} {condition.least} {try condition.most}" == `["pay 1"] 1 2`
}
END

stet test src/main.tests
