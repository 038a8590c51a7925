import ../rules/edits
import ../rules/findings
import ../rules/samples { random_plan, with_random_times }
import ../rules/settings { Settings }
import ../rules/tournament { Tournament }

// The claims on the report are about calls that return, so this looks for one that doesn't.
test "any plan gets a report, and each finding in it can be said" (seed: u32, settings: Settings) {
  plan = with_random_times(random_plan(seed, cut_one_in: 6), seed)
  for finding in findings.report(plan, settings).all() {
    expect sentence(plan, finding).ends_with(".")
  }
}

test "a shared name is said without the space around it" {
  var cup = Tournament("Cup", :knockout)
  for id in 1..=3 { cup = edits.apply(cup, :rename_stage(id, " Kvart ")) }
  expect findings.report(cup.plan, cup.settings).names.map(it => sentence(cup.plan, it))
    == ["3 cards are named Kvart."]
}
