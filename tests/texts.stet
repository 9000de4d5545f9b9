// The product and the sum that make `evaluate` find the shortest text of any solution.

pub fn join(take a: Text, b: Text) -> Text {
  var all = take a
  all.add(b)
  all
}

pub fn shorter(take a: Text, b: Text) -> Text {
  if (b.size, b[..]) < (a.size, a[..]) { b } else { a }
}
