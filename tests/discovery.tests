import recurrence { Alternatives, RepeatedLabel }
import ./examples { coins }

// The ways to climb some stairs, one or two at a time.
fn climb(stairs: Int, edit ways: Alternatives<Int, Text>) {
  if stairs == 0 { ways.add("done", 0) }
  if stairs >= 1 { ways.add("one", 1, [stairs - 1]) }
  if stairs >= 2 { ways.add("two", 1, [stairs - 2]) }
}

test "each subproblem is expanded once, however many others need it" {
  var expanded = List<Int>()
  solutions = recurrence.solve<Int, Text>(5, (stairs, edit ways) => {
    expanded.push(stairs)
    climb(stairs, edit ways)
  })

  expect expanded == [5, 4, 3, 2, 1, 0]
  expect solutions.problems() == expanded
}

test "a subproblem that the goal can't reach isn't expanded" {
  solutions = recurrence.solve<Int, Text>(100, (n, edit ways) => {
    if n > 0 { ways.add("halve", 1, [n / 2, n / 2]) }
  })

  expect solutions.problems() == [100, 50, 25, 12, 6, 3, 1, 0]
}

test "one recurrence may be solved while another is being expanded" {
  solutions = recurrence.solve<Int, Text>(2, (n, edit ways) => {
    if n == 0 { return ways.add("end", 0) }
    price = coins(5 + n).best_cost() else panic("any amount can be paid")
    ways.add("buy", price, [n - 1])
  })

  best = try solutions.best()
  expect "{best}" == "buy(buy(end))" and best.cost() == 4
}

data TooFar { stairs: Int }

test "a failure of the user's stops a search that would never end" {
  expect recurrence.solve<Int, Text>(0, (stairs, edit ways) => {
    if stairs > 99 { fail TooFar { stairs } }
    ways.add("up", 1, [stairs + 1])
  }) fails TooFar { stairs: 100 }
}

test "a repeated label is refused, among few labels or many" {
  count = each(1, 15, 16, 100)
  repeated = each(0, count - 1)
  shown = "{repeated}"
  expect recurrence.solve<Text, Int>("pick", (_, edit ways) => {
    for label in 0..count { ways.add(label, 0) }
    ways.add(repeated, 7)
  }) fails RepeatedLabel { problem: "pick", label: shown }
}

test "a repeated label is refused wherever the two are" {
  count = each(3, 16, 17)
  again = each(1..count)
  first = each(0..again)
  shown = "{first}"
  expect recurrence.solve<Text, Int>("pick", (_, edit ways) => {
    for at in 0..count {
      ways.add(if at == again { first } else { at }, 0)
    }
  }) fails RepeatedLabel { problem: "pick", label: shown }
}

test "labels that all differ are accepted, among few or many" {
  count = each(0, 16, 17, 100)
  solutions = recurrence.solve<Text, Int>("pick", (_, edit ways) => {
    for label in 0..count { ways.add(label, 0) }
  })

  expect solutions.choices("pick").size == count
}

test "different subproblems may use the same labels" {
  expect recurrence.solve(3, climb).problems().size == 4
}

expect "{RepeatedLabel { problem: "(1, 2)", label: "skip" }}"
  == "subproblem (1, 2) has two alternatives labeled skip"
