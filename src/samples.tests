// Rules and recipes for the tests, and a writer of export files that shares no code with the
// reader.
import crc
import half { F16 }
import sim
import ./built_in
import ./check { Violation }
import ./limit { Limit }
import ./recipe { Additives, Field, Recipe, Segment }
import ./rule { Band, Condition, Direction, RuleNumber }
import ./units { Quantity, Setpoint, Unit }

// Rules 1 to 8, as `--rules` prints them.
pub const required_listing: Text = """
  rule 1: ramp rate must be set
  rule 2: soak temperature must be set
  rule 3: hold time must be set
  rule 4: mixer speed must be set
  rule 5: deflocculant must be set
  rule 6: binder must be set
  rule 7: fiber must be set
  rule 8: pore former must be set

  """

// The least that a plant's file can hold.
pub const ranges: Text = """
  rule 9: ramp rate must be from 0.1 °C/min to 27 °F/min
  rule 10: soak temperature must be from 68 °F to 2372 °F
  rule 11: hold time must be from 0 s to 720 min
  rule 12: mixer speed must be from 10 rpm to 1500 rpm
  rule 13: deflocculant must be from 0 % to 0.3001 %
  rule 14: binder must be from 0 % to 5 %
  rule 15: fiber must be from 0 % to 3 %
  rule 16: pore former must be from 0 % to 20 %

  """

// A plant's file whose numbers have gaps.
pub const works: Text = """
  # Works rules
  rule 10: ramp rate must be from 0.25 °C/min to 10 °C/min
  rule 20: soak temperature must be from 20 °C to 1300 °C
  rule 30: hold time must be from 0 min to 720 min
  rule 40: mixer speed must be from 10 rpm to 1500 rpm
  rule 50: deflocculant must be from 0 % to 1 %
  rule 60: binder must be from 0 % to 5 %
  rule 70: fiber must be from 0 % to 3 %
  rule 80: pore former must be from 0 % to 20 %
  rule 90: soak temperature above 1100 °C limits ramp rate to 5 °C/min
  rule 200: mixer speed above 600 rpm forbids fiber

  """

// An amendment to `works`, which replaces rule 90 and adds two rules.
pub const kiln_2: Text = """
  rule 15: heating between 550 °C and 600 °C limits ramp rate to 2 °C/min
  rule 090: soak temperature above 2012 °F limits ramp rate to 3 °C/min
  rule 100: binder above 0.5 % limits ramp rate to 4 °C/min

  """

pub fn set(value: F64, unit: Unit) -> Setpoint { Setpoint { value: F16.from_f64(value), unit } }

pub fn limit_of(text: Str) -> Limit {
  for quantity in Quantity.all {
    return Limit.read(text, quantity) catch _ { continue }
  }

  panic("that isn't a limit")
}

pub fn number_of(digits: Str) -> RuleNumber {
  RuleNumber.read(digits) else panic("that isn't a number")
}

// A violation of the built-in rule that has this number.
pub fn violation_of(number: Int, step: Size) -> Violation {
  index = built_in.rules.find_where(rule => rule.number.value == number)
  Violation { rule_index: index else panic("no built-in rule has that number"), step }
}

pub fn band(direction: Direction, low: Str, high: Str, at_most: Str) -> Condition {
  :band(Band { direction, low: limit_of(low), high: limit_of(high), at_most: limit_of(at_most) })
}

// A recipe that keeps every rule.
pub fn stoneware() -> Recipe {
  Recipe {
    segments: [
      Segment {
        ramp: set(5.0, :celsius_per_minute),
        soak: set(600.0, :celsius),
        hold: set(30.0, :minutes),
      },
      Segment {
        ramp: set(4.5, :fahrenheit_per_minute),
        soak: set(2232.0, :fahrenheit),
        hold: set(900.0, :seconds),
      },
    ],
    speeds: [set(120.0, :rpm), set(450.0, :rpm)],
    additives: Additives {
      deflocculant: set(0.25, :percent),
      binder: set(2.0, :percent),
      fiber: set(1.0, :percent),
      pore_former: set(0.0, :percent),
    },
  }
}

// Each segment is a ramp in °C/min, a soak in °C and a hold in minutes.
pub fn firing(segments: [(F64, F64, F64)]) -> Recipe {
  Recipe {
    segments: segments.map(((ramp, soak, hold)) => Segment {
      ramp: set(ramp, :celsius_per_minute),
      soak: set(soak, :celsius),
      hold: set(hold, :minutes),
    }),
    speeds: [set(200.0, :rpm)],
    additives: Additives {
      ..stoneware().additives,
      binder: set(1.0, :percent),
      fiber: set(0.0, :percent),
    },
  }
}

// It cools more slowly than the built-in rule 9 allows.
pub fn annealing() -> Recipe { firing([(2.0, 560.0, 10.0), (0.125, 460.0, 12.0)]) }

pub fn changed(take recipe: Recipe, field: Field, step: Int, to: Setpoint?) -> Recipe {
  match field {
    :ramp => recipe.segments[step].ramp = to
    :soak => recipe.segments[step].soak = to
    :hold => recipe.segments[step].hold = to
    :speed => recipe.speeds[step] = to
    :deflocculant => recipe.additives.deflocculant = to
    :binder => recipe.additives.binder = to
    :fiber => recipe.additives.fiber = to
    :pore_former => recipe.additives.pore_former = to
  }

  recipe
}

pub fn units_of(field: Field) -> List<Unit> {
  Unit.all.filter(unit => unit.quantity == field.quantity)
}

// A recipe of any shape, whose fields are blank or hold any bits.
pub fn any_recipe() -> Recipe {
  var recipe = stoneware()
  recipe.segments = List.filled(1 + Sim.below(4), recipe.segments[0])
  recipe.speeds = List.filled(1 + Sim.below(4), recipe.speeds[0])
  for field in Field.all {
    for step in 0..recipe.steps(field.part) {
      value = F16.from_bits(u16(Sim.below(0x1_0000)))
      setpoint = Setpoint { value, unit: sim.one_of(units_of(field)) }
      recipe = changed(recipe, field, step, if Sim.below(8) == 7 { none } else { setpoint })
    }
  }

  recipe
}

pub fn export(recipe: Recipe) -> List<u8> {
  var slots = List<Setpoint?>()
  for segment in recipe.segments { slots.extend([segment.ramp, segment.soak, segment.hold]) }
  slots.extend(recipe.speeds)
  Additives { deflocculant, binder, fiber, pore_former } = recipe.additives
  slots.extend([deflocculant, binder, fiber, pore_former])

  var bytes = copy "PMRX".bytes
  for number in [1, recipe.segments.size, recipe.speeds.size] { bytes.put_le16(u16(number)) }
  for slot in slots {
    bytes.push(if slot is some(setpoint) { u8(Int(setpoint.unit) + 1) } else { 0 })
    bytes.put_le16(slot?.value.bits() else 0)
  }

  with_checksum(bytes)
}

pub fn with_checksum(take bytes: List<u8>) -> List<u8> {
  bytes.put_le32(crc.crc32(0, bytes))
  bytes
}
