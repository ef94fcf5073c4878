// A recipe: a kiln program of segments, a mixer program of stages, and the batch's additives.
import half { F16 }
import ./units { Quantity, Setpoint, Working }

must not panic

// Where the first segment starts.
const room_temperature = Setpoint { value: F16.from_f64(20.0), unit: :celsius }

pub type Part = segment | stage | batch

pub table Field | part: Part | quantity: Quantity | label: Str {
  ramp          | :segment   | :ramp              | "ramp rate"
  soak          | :segment   | :temperature       | "soak temperature"
  hold          | :segment   | :time              | "hold time"
  speed         | :stage     | :speed             | "mixer speed"
  deflocculant  | :batch     | :ratio             | "deflocculant"
  binder        | :batch     | :ratio             | "binder"
  fiber         | :batch     | :ratio             | "fiber"
  pore_former   | :batch     | :ratio             | "pore former"
}

// Throughout, none is a field that the panel left blank.
pub data Segment { ramp: Setpoint?, soak: Setpoint?, hold: Setpoint? }

pub data Additives {
  deflocculant: Setpoint?,
  binder: Setpoint?,
  fiber: Setpoint?,
  pore_former: Setpoint?,
}

pub data Recipe { segments: List<Segment>, speeds: List<Setpoint?>, additives: Additives }

// What a rule sees of a field.
pub type Reading = missing | not_finite(Setpoint) | number(Working)

// How many segments or stages there are. The batch counts as one step.
pub fn Recipe.steps(self, part: Part) -> Size {
  match part {
    :segment => @segments.size
    :stage => @speeds.size
    :batch => 1
  }
}

// An additive is the same at every step, so it ignores `step`.
pub fn Recipe.setpoint(self, field: Field, step: Size) -> Setpoint? {
  require field.part is :batch or step < @steps(field.part)

  match field {
    :ramp => @segments[step].ramp
    :soak => @segments[step].soak
    :hold => @segments[step].hold
    :speed => @speeds[step]
    :deflocculant => @additives.deflocculant
    :binder => @additives.binder
    :fiber => @additives.fiber
    :pore_former => @additives.pore_former
  }
}

// Converts on demand, so a check that stops early doesn't pay for the fields that it never reaches.
pub fn Recipe.reading(self, field: Field, step: Size) -> Reading {
  require field.part is :batch or step < @steps(field.part)

  Reading.of(@setpoint(field, step))
}

// The temperature at which a segment starts.
pub fn Recipe.start(self, step: Size) -> Setpoint? {
  require step < @segments.size

  if step == 0 { room_temperature } else { @segments[step - 1].soak }
}

pub fn Reading.of(stored: Setpoint?) -> Reading {
  setpoint = stored else return :missing
  working = setpoint.to_working() else return :not_finite(setpoint)
  :number(working)
}

// Each field is blank, or is in a unit that suits it.
pub spec fn has_fitting_units(recipe: Recipe) -> Bool {
  every segment in recipe.segments {
    measures(segment.ramp, :ramp)
      and measures(segment.soak, :temperature)
      and measures(segment.hold, :time)
  }
    and every speed in recipe.speeds { measures(speed, :speed) }
    and measures(recipe.additives.deflocculant, :ratio)
    and measures(recipe.additives.binder, :ratio)
    and measures(recipe.additives.fiber, :ratio)
    and measures(recipe.additives.pore_former, :ratio)
}

pub spec fn measures(field: Setpoint?, quantity: Quantity) -> Bool {
  setpoint = field else return true
  setpoint.unit.quantity == quantity
}
