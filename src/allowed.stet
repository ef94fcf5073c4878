// Which rules a plant may write. It's stated without the code that reads them, so that a slip in
// that can't hide.
import ./common_unit { level }
import ./limit { Limit }
import ./recipe { Field }
import ./rule { Band, Condition, Interlock }

// Each limit suits its field, and the ends are in order. An interlock ties two fields, but not the
// kiln's to the mixer's, and only forbids an additive.
pub spec fn is_allowed(condition: Condition) -> Bool {
  opaque

  match condition {
    :required(_) => true
    :range(field, low, high) =>
      suits(low, field) and suits(high, field) and level(low) <= level(high)
    :interlock(Interlock { trigger, above, limited, restriction }) => suits(above, trigger)
      and trigger != limited
      and (trigger, limited) is not (:speed, :ramp | :soak | :hold)
        | (:ramp | :soak | :hold, :speed)
      and if restriction is :at_most(most) { suits(most, limited) } else { limited.part is :batch }
    :band(Band { low, high, at_most, .. }) => suits(low, :soak)
      and suits(high, :soak)
      and suits(at_most, :ramp)
      and level(low) < level(high)
  }
}

spec fn suits(limit: Limit, field: Field) -> Bool { limit.unit.quantity == field.quantity }
