import test_tabs { css, open_tab, wait }
import ./helpers { enter, open, show }

with test_tabs

test "the timetable lists every game by time and court, without trial teams" {
  tab = open_tab("/")
  show(tab, "Trial")
  tab.click("Play it out")
  tab.click("Timetable")
  expect tab.texts(css("dialog tbody tr"))[..4] == [
    "1 09:00 1 Group A Skagen Thisted",
    "2 09:00 2 Group A Hobro Løgstør",
    "3 09:00 3 Group B Skive Nibe",
    "4 09:30 1 Group B Struer Lemvig",
  ]
  tab.type("Search games", "16:30")
  wait(1s)
  expect tab.texts(css("dialog tbody tr"))
    == ["39 16:30 1 Final Winner of Semi-final 1 Winner of Semi-final 2"]
}

test "the games that are found can be downloaded, under the tournament's name" {
  tab = open_tab("/")
  tab.type("Tournament's name", "Påskecup")
  tab.click("Timetable")
  tab.type("Search games", "Brovst")
  wait(1s)
  tab.click("CSV")
  file = tab.downloads()[0]
  expect file.name == "Påskecup timetable.csv"
  expect file.text().lines()[1..].map(line => line.cut(',').1)
    == ["09:30,2,Group C,Sæby,Brovst", "11:30,3,Group C,Aars,Brovst"]
}

test "games that have no time come last in the CSV, with no time or court" {
  tab = open_tab("/")
  open(tab, "Main round")
  tab.click("Edit Final")
  enter(tab, "Time of Winner of Semi-final 1 – Winner of Semi-final 2", "18:00")
  tab.click("Timetable")
  tab.click("CSV")
  file = tab.downloads()[0]
  expect file.body.starts_with("\u{feff}No.") and file.text().lines().size == 46
  expect file.text().lines()[..3] == [
    "No.,Time,Court,Group or match,Home,Away",
    "1,18:00,1,Final,Winner of Semi-final 1,Winner of Semi-final 2",
    "2,,,Group A,Skagen,Thisted",
  ]
}
