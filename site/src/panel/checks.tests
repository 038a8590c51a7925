import test_tabs { BrowserTab, css, open_tab }
import ../helpers {
  enter, fill_times, findings, is_lit, open, pick, ranking, show, summary, verdict,
}

with test_tabs

const semi_rematch = "Rivals from Group A or Group B could meet again in Semi-final 1."
const short_rest = "Loser of 5–8 semi 2 could get 5 min of rest before 7th place."
const rest_unchecked = "Wiring is fine, rest not checked"

test "the example's mistakes are listed, counted and marked on the board" {
  tab = open_tab("/")
  expect findings(tab) == [
    "Loser of Bronze match leads nowhere.",
    "Nothing leads to 4th overall.",
    semi_rematch,
    "Rivals from Group C or Group D could meet again in Semi-final 2.",
    short_rest,
  ]
  expect summary(tab) == ["14", "39", "5–6", "16:55", "5 to fix"]
  expect tab.is_visible("14 of 14 teams could end up without a final place.")
  expect tab.texts(css(".stage:has(.flag) .title b")) == ["Semi-final 1", "Semi-final 2"]
  expect tab.texts(css(".rest.short")) == ["5′"]
}

test "choosing a dangling loser picks up its wire" {
  tab = open_tab("/")
  tab.click("Loser of Bronze match leads nowhere.")
  tab.click("4th overall")
  expect ranking(tab)[3] == "L Bronze match" and findings(tab).size == 3
  expect tab.texts(css(".check.passed h3")) == ["Every team has a path", "Enough games"]
}

test "choosing a rematch lights the ways to it, until it's mended" {
  tab = open_tab("/")
  tab.click(semi_rematch)
  ways = [
    "1st in Group A",
    "2nd in Group A",
    "1st in Group B",
    "2nd in Group B",
    "Winner of Quarter 1",
    "Winner of Quarter 3",
  ]
  expect ways.all(wire => is_lit(tab, wire)) and tab.count(css(".wire.lit")) == 6
  tab.drag("Winner of Quarter 2", "Semi-final 1, slot 2")
  expect tab.count(css(".flag")) == 0 and tab.count(css(".wire.lit")) == 0
  expect not findings(tab).has(semi_rematch)
}

test "choosing a finding brings what it's about into sight, and marks it" {
  tab = open_tab("/")
  tab.click("Zoom in")
  tab.click("Nothing leads to 4th overall.")
  expect tab.texts(css(".rank.lit > b")) == ["4"] and tab.is_disabled("Show all")
  tab.click(short_rest)
  expect tab.texts(css(".stage.lit .title b")) == ["5–8 semi 2", "7th place"]
}

test "rematches for final places are listed apart" {
  tab = open_tab("/")
  open(tab, "Two groups of seven")
  tab.click("Rematches for final places (2)")
  expect findings(tab) == []
    and tab.texts(css(".late li")) == [
      "Rivals from Group A or Group B could meet again in Final.",
      "Rivals from Group A or Group B could meet again in Bronze match.",
    ]
}

test "only the teams that could reach a loose end are counted as stranded" {
  tab = open_tab("/")
  open(tab, "Knockout for every place")
  tab.click("Loser of Quarter 2")
  tab.click("Cut wire")
  expect tab.is_visible("2 of 8 teams could end up without a final place.")
  expect tab.texts(css(".check.passed")) == []
}

fn verdict_and_failures(tab: BrowserTab) -> List<Text> {
  [verdict(tab)] + tab.texts(css(".check.failed h3"))
}

test "each check alone is enough to take away Nothing to fix" {
  set_time_limit(120s)
  tab = open_tab("/")
  open(tab, "Two groups of seven")
  expect verdict_and_failures(tab) == [rest_unchecked]

  // Only the teams that miss the semi-finals play as few as 7 games, and any team could.
  show(tab, "Teams")
  enter(tab, "Games that everyone should get", "8")
  show(tab, "Checks")
  expect verdict_and_failures(tab) == ["1 to fix", "Enough games"]
  tab.click("Undo")
  tab.drag("2nd in Group A", "Semi-final 1, slot 2")
  expect verdict_and_failures(tab) == ["2 to fix", "No early rematches"]
  tab.click("Undo")
  tab.click("Loser of Final")
  tab.click("Cut wire")
  expect verdict_and_failures(tab) == ["2 to fix", "Every team has a path"]
  tab.click("Undo")

  fill_times(tab)
  show(tab, "Checks")
  expect verdict_and_failures(tab) == ["Nothing to fix"] and tab.count(css(".check.passed")) == 4
  tab.click("Edit Final")
  enter(tab, "Time of Winner of Semi-final 1 – Winner of Semi-final 2", "")
  tab.click("Back")
  expect verdict_and_failures(tab) == ["1 to fix", "Rest and courts"]
}

test "the verdict is only green while there are times" {
  tab = open_tab("/")
  open(tab, "Four groups")
  expect verdict_and_failures(tab) == [rest_unchecked]
    and tab.count(css(".ready")) == 0
    and findings(tab) == []
  fill_times(tab)
  expect verdict_and_failures(tab) == ["Nothing to fix"] and tab.count(css(".ready")) == 1
  tab.click("Clear times")
  expect verdict_and_failures(tab) == [rest_unchecked] and tab.count(css(".ready")) == 0
  tab.resize(320, 700)
  expect not tab.overflows_horizontally(css("html, .summary"))
}

test "cutting a wire that has too little rest doesn't pass the check of rest" {
  tab = open_tab("/")
  tab.click("Loser of 5–8 semi 2")
  tab.click("Cut wire")
  expect tab.texts(css(".check.waiting[aria-label='Rest and courts'] p"))
    == ["Every break should be at least 30 min. Finish the paths to be sure."]
}

test "no check is ticked while any kind of wire is missing" {
  set_time_limit(120s)
  tab = open_tab("/")
  open(tab, "Four groups")
  fill_times(tab)
  show(tab, "Checks")
  for (card, list, nothing) in [
    ("Group A", "Slot 1 is for", "Empty"),
    ("Group C", "3rd goes to", "Nowhere"),
    ("Quarter 1", "Winner goes to", "Nowhere"),
    ("Final", "Loser goes to", "Nowhere"),
  ] {
    expect tab.count(css(".check.passed")) == tab.count(css(".check"))
    tab.click("Edit {card}")
    pick(tab, list, nothing)
    tab.click("Back")
    expect tab.texts(css(".check.passed h3")) == []
    tab.click("Undo")
  }
}

test "two cards of one name are a finding, which leaves the other checks their ticks" {
  set_time_limit(120s)
  shared = "2 cards are named Quarter 1."
  tab = open_tab("/")
  open(tab, "Four groups")
  fill_times(tab)
  tab.click("Edit Quarter 2")
  tab.type("Name", "Quarter 1")
  show(tab, "Checks")
  for _ in 0..2 {
    expect verdict_and_failures(tab) == ["1 to fix", "Every card has its own name"]
      and findings(tab) == [shared]
    expect tab.count(css(".check.passed")) == 4
    tab.reload()
  }

  tab.click("Zoom in")
  tab.click(shared)
  expect tab.texts(css(".stage.lit .title b")) == ["Quarter 1", "Quarter 1"]
  expect tab.is_disabled("Show all")
  tab.click(css(".stage.lit + .stage.lit .title"))
  tab.type("Name", "quarter 1")
  tab.click("Back")
  expect verdict_and_failures(tab) == ["Nothing to fix"]
}
