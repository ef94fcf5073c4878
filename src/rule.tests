import ./samples { changed, limit_of, set, stoneware }

// The segments or stages, from 1, at which a recipe breaks the condition.
fn broken_at(condition: Condition, recipe: Recipe) -> List<Int> {
  rule = Rule { number: "9", condition }
  var steps = List<Int>()
  for step in 0..recipe.steps(rule.part()) {
    if not rule.is_kept(recipe, step) { steps.push(step + 1) }
  }

  steps
}

fn tie(trigger: Field, above: Str, limited: Field, at_most: Str) -> Condition {
  restriction = Restriction.at_most(limit_of(at_most))
  :interlock(Interlock { trigger, above: limit_of(above), limited, restriction })
}

test "an additive that limits a kiln or mixer field is checked at each segment or stage" {
  expect broken_at(tie(:binder, "1 %", :ramp, "2 °C/min"), stoneware()) == [1, 2]
  expect broken_at(tie(:binder, "1 %", :soak, "1112 °F"), stoneware()) == [2]
  expect broken_at(tie(:binder, "1 %", :speed, "449.9999 rpm"), stoneware()) == [2]
  expect broken_at(tie(:binder, "2 %", :speed, "0 rpm"), stoneware()) == []
}

test "an interlock between two additives is checked once" {
  expect broken_at(tie(:binder, "1 %", :fiber, "0.5 %"), stoneware()) == [1]
  expect broken_at(tie(:binder, "1 %", :fiber, "1 %"), stoneware()) == []
}

test "two kiln fields are only tied within one segment" {
  expect broken_at(tie(:hold, "1000 s", :soak, "600 °C"), stoneware()) == []
  expect broken_at(tie(:hold, "899 s", :soak, "600 °C"), stoneware()) == [2]
}
