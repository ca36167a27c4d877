import ./fixtures { line_2, line_2_body, ml }

test "a body needs what its model does, unless it has figures of its own" {
  expect line_2_body("white", "van").needs == ml(2400, 0, 500)
  expect line_2_body("white", "sedan").needs == ml(1000, 900, 300)
  expect line_2_body("red", "van").needs == ml(1900, 1300, 450)
}

test "a purge is the named change, or else the one from any other color, or else the ordinary one" {
  expect line_2.purge_between("black", "white") == ml(900, 300, 100)
  expect line_2.purge_between("white", "white") == ml(50, 0, 0)
  expect line_2.purge_between("red", "white") == ml(600, 200, 100)
  expect line_2.purge_between("white", "black") == ml(300, 200, 100)
}

test "the change from any other color isn't for the first block, or for the same color" {
  var without_own = line_2
  _ = without_own.changes.swap_remove((:color("white"), "white"))
  expect without_own.purge_between(each(none, some("white")), "white") == ml(300, 200, 100)
}
