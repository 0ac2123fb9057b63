// Gathers the catchphrases and forbidden words that a script's rows declare.
import ./approvals
import ./cast { Cast }
import ./reading { Row, has_its_line }
import ./rows
import ./rules { Rule }
import ./words

pub spec fn are_rules_of(found: [Rule], all: [Row], cast: Cast) -> Bool {
  (every row in all { has_rules_for(found, row, cast) }) and every rule in found {
    any row in all { declares(row, rule, cast) }
  }
}

spec fn has_rules_for(found: [Rule], row: Row, cast: Cast) -> Bool {
  if rows.meaning(row.text) is :declaration(declared) {
    every phrase in declared.phrases {
      any rule in found { rule.phrase == phrase and declares(row, rule, cast) }
    }
  }
}

spec fn declares(row: Row, rule: Rule, cast: Cast) -> Bool {
  rows.meaning(row.text) is :declaration(declared)
    and declared.kind == rule.kind
    and cast.number_of(declared.name) == rule.speaker
    and declared.phrases.has(rule.phrase)
    and rule.keys == words.split_finely(rule.phrase).map(word => word.key)
}

pub fn read_rules(edit cast: Cast, all: [Row]) -> List<Rule> {
  proved require every row in all { has_its_line(row, cast) }
  proved require every row in all { approvals.is_read_from(row.approval?.value, row.text) }
  claim are_rules_of(result, all, cast)
  claim cast.extends(old cast)

  var rules = List<Rule>()
  for at, row in all {
    invariant cast.extends(old cast) and are_rules_of(rules, all[..at], cast)

    if row.line is none
        and row.approval is none
        and rows.meaning(row.text) is :declaration(declared) {
      speaker = cast.add(declared.name)
      for index, phrase in declared.phrases {
        invariant every done in all[..at] { has_rules_for(rules, done, cast) }
        invariant every done in declared.phrases[..index] {
          any rule in rules { rule.phrase == done and declares(row, rule, cast) }
        }

        invariant every rule in rules {
          any source in all[..at + 1] { declares(source, rule, cast) }
        }

        rules.push(Rule.new(declared.kind, speaker, phrase))
      }
    }
  }

  rules
}
