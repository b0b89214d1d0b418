fn on_screen(showings: [(Code, Int, Int?)], second: Int) -> OnScreen {
  listed = showings.map(((item, from, until)) => Showing {
    item,
    from: Moment.from_seconds(from),
    until: until.map(it => Moment.from_seconds(it)),
  })

  Schedule(listed).on_screen(Moment.from_seconds(second))
}

test "an item counts from its start until ten seconds after its end" {
  expect on_screen([("A3", 100, 200)], each(99, 210)) == :nothing
  expect on_screen([("A3", 100, 200)], each(100, 209)) == :one("a3")
}

test "a showing with no end lasts until the next, in whatever order they're listed" {
  showings: List<(Code, Int, Int?)> = [("B1", 200, none), ("A3", 100, none)]
  expect on_screen(showings, 199) == :one("a3")
  expect on_screen(showings, each(200, 209)) == :several
  expect on_screen(showings, each(210, 99_999_999_999)) == :one("b1")
}

test "two showings of one item aren't in conflict" {
  expect on_screen([("A3", 100, 200), ("a3", 150, 300)], 160) == :one("a3")
}
