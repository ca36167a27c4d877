import ./fixtures { line_2, line_2_body, ml }

test "a body needs what its model does, unless it has figures of its own" {
  expect line_2_body("white", "van").needs == ml(2400, 0, 500)
  expect line_2_body("white", "sedan").needs == ml(1000, 900, 300)
  expect line_2_body("red", "van").needs == ml(1900, 1300, 450)
}

test "a purge is the named change, or else the one from any other color, or else the ordinary one" {
  expect line_2.purge_between("black", "white") == ml(900, 300, 100)
  expect line_2.purge_between("white", "white") == ml(50, 0, 0)
  expect line_2.purge_between("red", "white") == ml(600, 200, 100)
  expect line_2.purge_between("white", "black") == ml(300, 200, 100)
}

test "the change from any other color isn't for the first block, or for the same color" {
  var without_own = line_2
  _ = without_own.changes.swap_remove((:color("white"), "white"))
  expect without_own.purge_between(each(none, some("white")), "white") == ml(300, 200, 100)
}

fn with_change(take changed: Plant, from: Source, to: Str, purge: Amounts) -> Plant {
  changed.changes[(from, to)] = purge
  changed
}

test "a body may fill what the purge leaves exactly, but no component may be 1 mL over" {
  expect with_change(line_2, :color("black"), "white", ml(3600, 3700, 1500)).find_misfit() is none

  (purge, model, component) = each(
    (ml(3601, 3700, 1500), "van", Component.base),
    (ml(3600, 4101, 1500), "sedan", Component.clear),
    (ml(3600, 3700, 1501), "van", Component.hardener),
  )
  expect with_change(line_2, :color("black"), "white", purge).find_misfit()
    == Misfit { body: line_2_body("white", model), purge, component }
}

const too_long = ml(6000, 0, 0)

test "any kind of change can leave too little" {
  from = each(Source.any_other, :color("red"), :color("black"))
  expect with_change(line_2, from, "red", too_long).find_misfit()?.body
    == line_2_body("red", "sedan")
}

test "the ordinary purge can precede any body, even if every change has its own" {
  white_only = Plant { ..line_2, colors: ["white"], purge: too_long }
  expect white_only.find_misfit()?.purge == too_long
}

test "a purge that can never be taken doesn't matter" {
  shadowed = with_change(line_2, :any_other, "white", too_long)
  expect Plant { ..shadowed, colors: ["white"] }.find_misfit() is none
  expect Plant { ..shadowed, colors: ["white", "black"] }.find_misfit() is none
}

test "a model's own needs don't matter if no body has them" {
  huge_van = Model { name: "van", needs: ml(9000, 0, 0) }
  expect Plant { ..line_2, colors: ["white"], models: [huge_van] }.find_misfit() is none
}
