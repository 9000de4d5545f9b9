// One of the alternatives that `choices` lists.

part of recurrence

// An alternative, and the extra cost of insisting on it, which is none if no solution chooses it.
pub data Choice<Label> { label: Label, own_cost: Int, extra_cost: i128? }

// Without this, an importer couldn't print a choice whose label holds text or a list.
Choice<Label: Shown> is Shown {
  fn text(self) -> Text {
    extra = if @extra_cost is some(cost) { "some({cost})" } else { "none" }
    "Choice \{ label: {@label}, own_cost: {@own_cost}, extra_cost: {extra} }"
  }
}
