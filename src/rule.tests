import ./samples { band, changed, firing, limit_of, number_of, set, stoneware }

// The segments or stages, from 1, at which a recipe breaks the condition.
fn broken_at(condition: Condition, recipe: Recipe) -> List<Int> {
  rule = Rule { number: number_of("9"), condition }
  var steps = List<Int>()
  for step in 0..recipe.steps(rule.part()) {
    if not rule.is_kept(recipe, step) { steps.push(step + 1) }
  }

  steps
}

fn tie(trigger: Field, above: Str, limited: Field, at_most: Str) -> Condition {
  restriction = Restriction.at_most(limit_of(at_most))
  :interlock(Interlock { trigger, above: limit_of(above), limited, restriction })
}

test "an additive that limits a kiln or mixer field is checked at each segment or stage" {
  expect broken_at(tie(:binder, "1 %", :ramp, "2 °C/min"), stoneware()) == [1, 2]
  expect broken_at(tie(:binder, "1 %", :soak, "1112 °F"), stoneware()) == [2]
  expect broken_at(tie(:binder, "1 %", :speed, "449.9999 rpm"), stoneware()) == [2]
  expect broken_at(tie(:binder, "2 %", :speed, "0 rpm"), stoneware()) == []
}

test "an interlock between two additives is checked once" {
  expect broken_at(tie(:binder, "1 %", :fiber, "0.5 %"), stoneware()) == [1]
  expect broken_at(tie(:binder, "1 %", :fiber, "1 %"), stoneware()) == []
}

test "two kiln fields are only tied within one segment" {
  expect broken_at(tie(:hold, "1000 s", :soak, "600 °C"), stoneware()) == []
  expect broken_at(tie(:hold, "899 s", :soak, "600 °C"), stoneware()) == [2]
}

// A kiln program that goes to each of these temperatures, in °C, at 5 °C/min.
fn soaking_at(soaks: [F64]) -> Recipe { firing(soaks.map(soak => (5.0, soak, 30.0))) }

fn quartz(direction: Direction) -> Condition { band(direction, "550 °C", "1112 °F", "2 °C/min") }

test "a segment is limited if it moves the rule's way through any part of the band" {
  temperatures: List<F64> = [500.0, 550.0, 550.5, 570.0, 599.5, 600.0, 700.0]
  for start in temperatures {
    for soak in temperatures {
      // The kiln is walked a quarter of a degree at a time.
      var is_inside = false, now = min(start, soak) + 0.25
      while now < max(start, soak) {
        if 550.0 < now < 600.0 { is_inside = true }
        now += 0.25
      }

      recipe = soaking_at([start, soak])
      expect broken_at(quartz(:heating), recipe).has(2) == (is_inside and soak > start)
      expect broken_at(quartz(:cooling), recipe).has(2) == (is_inside and soak < start)
    }
  }
}

test "the first segment starts at 20 °C" {
  expect broken_at(band(:heating, "0 °C", "68 °F", "2 °C/min"), soaking_at([100.0])) == []
  expect broken_at(band(:heating, "0 °C", "68.0001 °F", "2 °C/min"), soaking_at([100.0])) == [1]
  expect broken_at(band(:cooling, "19.9999 °C", "30 °C", "2 °C/min"), soaking_at([10.0])) == [1]
}

test "a band's limit is itself allowed" {
  expect broken_at(band(:heating, "550 °C", "600 °C", "0.15 °F/s"), soaking_at([700.0])) == []
  expect broken_at(band(:heating, "550 °C", "600 °C", "0.1499 °F/s"), soaking_at([700.0])) == [1]
}

test "the same soak in another unit neither heats nor cools" {
  recipe = changed(soaking_at([560.0, 560.0]), :soak, 1, set(1040.0, :fahrenheit))
  expect not broken_at(quartz(each(Direction.all)), recipe).has(2)
}

test "a start, soak or ramp that isn't a number breaks the rule, even far from the band" {
  (rule, recipe) = (quartz(each(Direction.all)), soaking_at([100.0, 100.0, 100.0]))
  odd = each(F64.infinity(), -F64.infinity(), F64.nan())
  expect broken_at(rule, changed(recipe, :soak, 0, set(odd, :celsius))) == [1, 2]
  expect broken_at(rule, changed(recipe, :soak, 1, none)) == [2, 3]
  expect broken_at(rule, changed(recipe, :ramp, 0, set(odd, :celsius_per_minute))) == [1]
  expect broken_at(rule, changed(recipe, :ramp, 1, none)) == [2]
  expect broken_at(rule, changed(recipe, :hold, 1, none)) == []
}
