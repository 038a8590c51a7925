fn named(name: Str) -> Tournament { Tournament(name, :knockout) }

fn shelf_after(replaced: Str) -> Shelf {
  var shelf = Shelf()
  for name in replaced.words() { shelf.put(named(name)) }
  shelf
}

fn names_on(shelf: Shelf) -> Text { shelf.cups.map(cup => cup.name).join(" ") }

test "the last five are kept, newest first, and one that comes again only moves up" {
  expect names_on(shelf_after("A B C D E F G")) == "G F E D C"
  expect names_on(shelf_after("A B C D E C C")) == "C E D B A"
}

test "an exchange pushes nothing off a full shelf" {
  var shelf = shelf_after("A B C D E")
  shelf.take_off(named("C"))
  shelf.put(named("F"))
  expect names_on(shelf) == "F E D B A"
  shelf.take_off(named("A"))
  shelf.put(named("A"))
  expect names_on(shelf) == "A F E D B"
}

test "one can be taken off with none put on" {
  var shelf = shelf_after("A B C D E")
  shelf.take_off(named("F"))
  expect names_on(shelf) == "E D C B A"
  shelf.take_off(named("C"))
  expect names_on(shelf) == "E D B A"
}

test "tournaments that differ by just a wire or a setting are all kept, and read back whole" {
  var shelf = shelf_after("A"), cup = named("A")
  cup.plan.cut(:team(1))
  shelf.put(cup)
  cup.settings.courts = 1
  shelf.put(cup)
  expect names_on(shelf) == "A A A" and json.try_decode<Shelf>(json.encode(shelf)) == shelf
}
