// Facts about outlines, each by induction on the outline.

part of outline

pub proof fn avoids_nothing(outline: Outline, is_marked: [Bool]) {
  require not is_marked.has(true)
  claim outline.times(is_marked) == 0

  if outline is :joined(_, left, right) {
    avoids_nothing(left, is_marked)
    avoids_nothing(right, is_marked)
  }
}

pub proof fn avoids_both(outline: Outline, a: [Bool], b: [Bool], either: [Bool]) {
  require a.size == either.size, b.size == either.size
  require every at, is_marked in either { is_marked == (a[at] or b[at]) }
  claim (outline.times(either) == 0) == (outline.times(a) == 0 and outline.times(b) == 0)
}
