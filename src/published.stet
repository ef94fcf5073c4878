// The published rules, in their published order. A rule's number is its position, from 1.
import ./rule { Interlock, Rule }

pub const rules: List<Rule> = [
  // These come first, so that no other fault can hide a missing field.
  :required(:ramp),
  :required(:soak),
  :required(:hold),
  :required(:speed),
  :required(:deflocculant),
  :required(:binder),
  :required(:fiber),
  :required(:pore_former),

  :range(:ramp, 0.25, 15),
  :range(:soak, 20, 1300),
  :range(:hold, 0, 720),
  :range(:speed, 10, 1500),
  :range(:deflocculant, 0, 1),
  :range(:binder, 0, 5),
  :range(:fiber, 0, 3),
  :range(:pore_former, 0, 20),

  :interlock(Interlock { trigger: :soak, above: 1100, limited: :ramp, at_most: 5 }),
  :interlock(Interlock { trigger: :soak, above: 1250, limited: :ramp, at_most: 2.5 }),
  :interlock(Interlock { trigger: :speed, above: 600, limited: :fiber, at_most: 0 }),
  :interlock(Interlock { trigger: :speed, above: 900, limited: :pore_former, at_most: 0 }),
]
