import ./samples { book }

test "a tournament reads back as it was saved" {
  saved = Tournament("Cup", each(Format.all))
  expect from_text(json.encode(saved)) == saved
}

test "text that isn't a sound tournament isn't read" {
  var cup = Tournament("Cup", :knockout)
  expect from_text("[1, 2]") is none
  expect from_text(json.encode(Tournament { ..cup, rounds: 2 })) is none
  book(edit cup.plan, "Quarter 1", 1200)
  book(edit cup.plan, "Final", 900)
  expect from_text(json.encode(cup)) is none
}
