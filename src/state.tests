// Each subject's rules are tested in its own file, as rules.stet says.
import ./rule_samples { broken_rule, sample_state }

test "a repair skips the rules, but the change after it doesn't" {
  expect broken_rule("bo", db => {
    db.mark_as_repair()
    db.names.put("ann", "Ann")
  }) is none

  var repaired = sample_state()
  repaired.mark_as_repair()
  rule = "only a clerk can set someone else's name"
  expect broken_rule("bo", from: copy repaired, db => db.names.put("ann", "Ann")) == rule

  // Wiping everything resets the count of repairs, and is refused by the very first rule.
  expect broken_rule("bo", from: repaired, db => { db = State() })
    == "only a clerk writes a report, and none is deleted"
}
