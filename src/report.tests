import ./fixtures { Color, Model, built_in, built_in_body, line_2, line_2_body, ml }

fn red(model: Model) -> Body { built_in_body(:red, model) }

fn shift_of(bodies: [Body]) -> Shift {
  var shift = Shift.new(built_in)
  for body in bodies { shift.paint(body, shift.advise(body).action) }
  shift
}

test "the advice names the body, the action and the reason" {
  expect advice(Shift.new(built_in), red(:van))
    == "Advice for the red van: start a NEW block, as no block is open."

  shift = shift_of([red(:van)])
  expect advice(shift, red(:suv))
    == "Advice for the red suv: EXTEND block 1, as there is enough paint."
  expect advice(shift, built_in_body(:blue, :suv))
    == "Advice for the blue suv: start a NEW block, as the open block is red."
}

test "each component that's short is named" {
  expect cannot_extend(shift_of([red(:van); 4]), red(:pickup))
    == "Can't extend, as the canister is short:\n  base coat: 100 mL left, 1300 mL needed"
  expect reason(shift_of([red(:sedan); 7]), red(:sedan)) == """
    the canister is short:
      base coat: 700 mL left, 1000 mL needed
      clear coat: 500 mL left, 900 mL needed
    """
}

test "a painted body is followed by what remains" {
  expect painted(shift_of([red(:van), red(:suv)]), red(:suv)) == """
    Painted the red suv as body 2 of block 1.
    Canister: base coat 4400 mL, clear coat 4300 mL, hardener 1550 mL.
    """
}

test "the override question quotes the purge that would be taken" {
  var shift = Shift.new(line_2)
  shift.paint(line_2_body("white", "sedan"), :new)
  expect override_question(shift, line_2_body("white", "van"))
    == "A new block purges base coat 50 mL, clear coat 0 mL, hardener 0 mL.\nOverride the advice?"
}

test "the summary gives the blocks, the purges and the paint used" {
  expect summary(shift_of([red(:van), red(:suv), built_in_body(:silver, :coupe)])) == """
    Shift summary
    Block  Color   Bodies
        1  red          2
        2  silver       1
    Bodies: 3
    Blocks: 2
    Purges: 2
    Paint used: base coat 4800 mL, clear coat 3900 mL, hardener 1350 mL.
    Of that, purged: base coat 600 mL, clear coat 400 mL, hardener 200 mL.
    """
}

test "a loss of any component adds a last line to the summary, and changes no other" {
  (loss, added) = each(
    (ml(0, 0, 0), ""),
    (ml(1, 0, 0), "\nLost besides: base coat 1 mL, clear coat 0 mL, hardener 0 mL."),
    (ml(0, 1, 0), "\nLost besides: base coat 0 mL, clear coat 1 mL, hardener 0 mL."),
    (ml(0, 0, 1), "\nLost besides: base coat 0 mL, clear coat 0 mL, hardener 1 mL."),
  )
  var shift = shift_of([red(:van)])
  shift.lose(loss)
  expect summary(shift) == summary(shift_of([red(:van)])) + added
}

test "an empty shift has used nothing" {
  expect summary(Shift.new(built_in)) == """
    Shift summary
    Bodies: 0
    Blocks: 0
    Purges: 0
    Paint used: base coat 0 mL, clear coat 0 mL, hardener 0 mL.
    Of that, purged: base coat 0 mL, clear coat 0 mL, hardener 0 mL.
    """
}

// The proofs hold for any figures, so this is what notices a slip in src/plant.stet's tables.
test "help lists the figures" {
  expect help(built_in) == """
    Type each body's color and model, such as red sedan. Then press Enter to take
    the advice, or type extend, new or cancel. Between bodies, summary shows the
    shift so far, and end shows it and quits.
    After a test spray, a touch-up or a leak, type lost and the mL of base coat,
    clear coat and hardener, such as lost 200 0 50, to take them off the canister.
    Colors: black, blue, gray, green, red, silver, white.
    Model      Base coat  Clear coat  Hardener
    coupe         900 mL     1000 mL    300 mL
    hatchback     800 mL      700 mL    250 mL
    pickup       1300 mL     1100 mL    500 mL
    sedan        1000 mL      900 mL    300 mL
    suv          1400 mL     1200 mL    400 mL
    van          1900 mL     1300 mL    450 mL
    Full canister: base coat 8000 mL, clear coat 7000 mL, hardener 2500 mL.
    Purge: base coat 300 mL, clear coat 200 mL, hardener 100 mL.
    """
}

test "help lists a plant's own figures, with every body and change that has its own" {
  expect help(line_2).lines()[5..].join("\n") == """
    Colors: white, red-pearl, red, black.
    Model  Base coat  Clear coat  Hardener
    sedan    1000 mL      900 mL    300 mL
    van      1900 mL     1300 mL    450 mL
    Except for  Base coat  Clear coat  Hardener
    white van     2400 mL        0 mL    500 mL
    Full canister: base coat 6000 mL, clear coat 5000 mL, hardener 2000 mL.
    Purge: base coat 300 mL, clear coat 200 mL, hardener 100 mL.
    Except from  To     Base coat  Clear coat  Hardener
    any other    white     600 mL      200 mL    100 mL
    black        white     900 mL      300 mL    100 mL
    white        white      50 mL        0 mL      0 mL
    """
}

test "the example is a red sedan if there is one, and otherwise the first color and model" {
  (other, example) = each(
    (line_2, "red sedan"),
    (Plant { ..line_2, colors: ["white", "red-pearl"] }, "white sedan"),
    (Plant { ..line_2, models: [line_2.models[1]] }, "white van"),
  )
  expect help(other).starts_with("Type each body's color and model, such as {example}. ")
}

test "every line fits a terminal of 80 columns" {
  shift = shift_of([built_in_body(each(Color.all), :sedan); 7])
  body = built_in_body(each(Color.all), each(Model.all))
  for text in [
    advice(shift, body),
    painted(shift, body),
    override_question(shift, body),
    help(built_in),
  ] {
    for line in text.lines() { expect line.size <= 80 }
  }
}
