import half { F16 }
import sim
import ./built_in
import ./recipe { Field }
import ./samples { any_recipe, changed, set, stoneware, units_of, violation_of }
import ./units { Setpoint, Unit }

// The numbers of the built-in rules that a recipe breaks.
fn broken(recipe: Recipe) -> List<Int> {
  full_pass(built_in.rules, recipe)
    .map(violation => built_in.rules[violation.rule_index].number.value)
}

fn with_first_segment(ramp: Setpoint, soak: Setpoint) -> Recipe {
  changed(changed(stoneware(), :ramp, 0, ramp), :soak, 0, soak)
}

// The next 16-bit float away from zero, or toward it.
fn nudged(setpoint: Setpoint, by: Int) -> Setpoint {
  Setpoint { ..setpoint, value: F16.from_bits(u16(Int(setpoint.value.bits()) + by)) }
}

expect broken(stoneware()) == []

test "a missing field breaks its own rule first, even where zero would pass" {
  field = each(Field.all)
  numbers = broken(changed(stoneware(), field, 0, none))
  expect numbers[..2] == [Int(field) + 1, Int(field) + 9]
}

test "an infinity or a NaN is out of every range" {
  field = each(Field.all)
  value = F16.from_bits(each(0x7c00, 0xfc00, 0x7e00, 0xfc01))
  recipe = changed(stoneware(), field, 0, Setpoint { value, unit: units_of(field)[0] })
  expect broken(recipe).first() == Int(field) + 9
}

test "a limit is allowed, and the next value past it isn't" {
  limits: List<(Field, F64, Unit, Int)> = [
    (:ramp, 0.25, :celsius_per_minute, -1),
    (:ramp, 15.0, :celsius_per_minute, 1),
    (:ramp, 27.0, :fahrenheit_per_minute, 1),
    (:ramp, 0.25, :celsius_per_second, 1),
    (:soak, 20.0, :celsius, -1),
    (:soak, 68.0, :fahrenheit, -1),
    (:soak, 1300.0, :celsius, 1),
    (:soak, 2372.0, :fahrenheit, 1),
    (:hold, -0.0, :seconds, 1),
    (:hold, 720.0, :minutes, 1),
    (:hold, 43_200.0, :seconds, 1),
    (:speed, 10.0, :rpm, -1),
    (:speed, 1500.0, :rpm, 1),
    (:deflocculant, 1.0, :percent, 1),
    (:binder, 5.0, :percent, 1),
    (:fiber, 3.0, :percent, 1),
    (:pore_former, 20.0, :percent, 1),
  ]

  for (field, value, unit, outward) in limits {
    number = Int(field) + 9
    expect not broken(changed(stoneware(), field, 0, set(value, unit))).has(number)
    expect broken(changed(stoneware(), field, 0, nudged(set(value, unit), outward))).has(number)
  }
}

test "a hot soak needs a slower ramp, in any mix of units" {
  slow = each(set(5.0, :celsius_per_minute), set(9.0, :fahrenheit_per_minute))
  warm = each(set(1100.0, :celsius), set(2012.0, :fahrenheit))
  expect broken(with_first_segment(nudged(slow, 1), warm)) == []
  expect broken(with_first_segment(slow, nudged(warm, 1))) == []
  expect broken(with_first_segment(nudged(slow, 1), nudged(warm, 1))) == [17]
  expect broken(with_first_segment(slow, set(1251.0, :celsius))) == [18]
}

test "a fast speed in any stage forbids even a trace of fiber" {
  stage = each(0, 1)
  fast = changed(stoneware(), :speed, stage, set(600.5, :rpm))
  with_trace = changed(fast, :fiber, 0, nudged(set(0.0, :percent), 1))
  expect full_pass(built_in.rules, with_trace) == [violation_of(19, step: stage)]
  expect broken(changed(fast, :fiber, 0, set(0.0, :percent))) == []
  expect broken(changed(with_trace, :speed, stage, set(600.0, :rpm))) == []
}

test "an earlier rule comes before an earlier step" {
  recipe = changed(
    changed(stoneware(), :hold, 0, set(800.0, :minutes)),
    :ramp,
    1,
    set(0.0, :celsius_per_minute),
  )
  expect full_pass(built_in.rules, recipe) == [violation_of(9, step: 1), violation_of(11, step: 0)]
}

test "the fast path stops at the full pass's first violation, wherever the rules start" (
  _run: u16,
) {
  recipe = any_recipe()
  rules = built_in.rules[Sim.below(built_in.rules.size)..]
  expect first_violation(rules, recipe) == full_pass(rules, recipe).first()
}

expect first_violation(built_in.rules, stoneware()) is none
