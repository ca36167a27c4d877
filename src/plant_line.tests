import ./fixtures { ml }

fn reason(line: Str) -> Text {
  _ = parse(line) catch fault { return fault.reason }
  "accepted"
}

test "each kind of line is read" {
  expect parse("canister 6000 5000 2000") == :canister(ml(6000, 5000, 2000))
  expect parse("purge 0 007 1000000") == :purge(ml(0, 7, 1_000_000))
  expect parse("color red-pearl") == :color("red-pearl")
  expect parse("model van 1 0 2") == :model(Model { name: "van", needs: ml(1, 0, 2) })
  expect parse("needs white van 2400 0 500") == :needs("white", "van", ml(2400, 0, 500))
  expect parse("change black white 0 1 2") == :change(:color("black"), "white", ml(0, 1, 2))
  expect parse("change * white 0 1 2") == :change(:any_other, "white", ml(0, 1, 2))
}

test "case, spacing and comments don't matter" {
  expect parse(each("COLOR Red", " \tcolor\t \tred\t", "color red # Ça va.", "color red#1 # 2"))
    == :color("red")
  expect parse(each("", " \t", "#", "  # color red")) is none
}

test "a line's first word is a kind, in full" {
  expect reason(each("colour red", "col red", "colors red", "red", "color\u{c}red", "\u{a0}"))
    == "a line begins with canister, purge, color, model, needs or change."
}

test "a line has just the words of its kind" {
  good = each(
    "canister 1 1 1",
    "purge 1 1 1",
    "color red",
    "model van 1 1 1",
    "needs red van 1 1 1",
    "change red red 1 1 1",
  )
  (shorter, _) = good.cut_last(' ')
  expect reason(good) == "accepted"
  expect reason(each(shorter, "{good} 1")).starts_with("expected {good.cut(' ').0} ")
}

test "an amount is whole, and at most a million" {
  amount = each("1.5", "-1", "-0", "+1", "1e3", "1,000", "1_0", "5ml", "1000001", "9".repeat(30))
  expect reason(each("purge {amount} 1 1", "canister 1 {amount} 1", "model van 1 1 {amount}"))
    == "an amount is a whole number of mL from 0 to 1000000."
}

test "a body needs some base coat" {
  expect reason(each("model bus 0 900 300", "needs red van 0 900 300"))
    == "a body needs at least 1 mL of base coat."
}

test "a name is up to 20 letters, digits or hyphens" {
  good = each("040", "-", "z9-a0", "x".repeat(20))
  expect parse("color {good}") == :color(good)

  bad = each("x".repeat(21), "café", "a_b", "a.b", "*", "a\rb")
  expect reason(each("color {bad}", "model {bad} 1 1 1", "needs {bad} van 1 1 1"))
    == "a name has 1 to 20 ASCII letters, digits or hyphens."
}

test "a command can name a model, but not a color" {
  name = each("help", "summary", "end")
  expect reason("color {name.upper_ascii()}")
    == "a color can't be named {name}, which is a command."
  expect reason("model {name} 1 1 1") == "accepted" and reason("color {name}s") == "accepted"
}

test "a change is to one color" {
  expect reason(each("change white * 1 1 1", "change * * 1 1 1"))
    == "only FROM may be *, and TO has to be a color."
}
