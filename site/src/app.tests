import test_tabs { css, open_tab }

with test_tabs

test "the example is drawn with its teams, its later slots and its wires" {
  tab = open_tab("/")
  expect tab.count(css(".stage")) == 21 and tab.count(css(".rank")) == 14
  expect tab.texts(css("[aria-label='Group C'] .seat")) == ["Aars", "Sæby", "Brovst"]
  expect tab.texts(css("[aria-label='Group E'] .seat"))
    == ["3rd in Group A", "4th in Group B", "3rd in Group C"]
  expect tab.count(css(".wire")) == 49
}
