// What a pass means, from the lines of a plant's file or an amendment to the bytes of an export.
import ./amendment
import ./meaning
import ./panel_file
import ./plant_file
import ./recipe { Recipe }
import ./rule { Rule }
import ./rule_file { is_ignored, lines_of }
import ./rule_list { are_well_formed, has_every_range }
import ./spelling
import ./verdict { Extent, judge }

// A passed recipe obeys each line of the plant's file.
pub proof fn pass_breaks_no_line(plant: [u8], bytes: [u8], extent: Extent) {
  claim if plant_file.parse(plant) returns rules and judge(rules, bytes, extent) is :passed {
    panel_file.decode(bytes) returns recipe and obeys_every_line(recipe, rules, lines_of(plant))
  }
}

// A passed recipe obeys each line of the amendment, and each earlier rule that no line replaced.
pub proof fn pass_breaks_no_amended_rule(earlier: [Rule], file: [u8], bytes: [u8], extent: Extent) {
  require are_well_formed(earlier), has_every_range(earlier)
  claim if amendment.apply(earlier, file) returns rules and judge(rules, bytes, extent) is :passed {
    panel_file.decode(bytes) returns recipe
      and obeys_every_line(recipe, rules, lines_of(file))
      and every rule in earlier {
        meaning.obeys(recipe, rule.condition) or amendment.is_replaced(rule, rules, lines_of(file))
      }
  }

  if amendment.apply(earlier, file) returns rules
      and judge(rules, bytes, extent) is :passed
      and panel_file.decode(bytes) returns recipe {
    prove every rule in rules { meaning.obeys(recipe, rule.condition) }
  }
}

// Each line that isn't ignored is one of the rules, and the recipe obeys that rule.
spec fn obeys_every_line(recipe: Recipe, rules: [Rule], lines: [[u8]]) -> Bool {
  every line in lines {
    is_ignored(line) or any rule in rules {
      spelling.line_of(rule) == line and meaning.obeys(recipe, rule.condition)
    }
  }
}
