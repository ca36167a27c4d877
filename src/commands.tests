import ./fixtures { Color, Model, built_in, built_in_body }

fn parse(line: Str) -> Command { parse_command(line, built_in) }

fn arrival(color: Color, model: Model) -> Command { :arrival(built_in_body(color, model)) }

fn complaint(line: Str) -> Text {
  _ = parse(line) catch mistake { return mistake.message }
  "accepted"
}

// Returns each way to cut the name short.
fn short_forms(name: Str) -> List<Text> { List.filled_by(name.size - 1, at => "{name[..at + 1]}") }

test "every color and model can be typed" {
  color = each(Color.all)
  model = each(Model.all)
  expect parse("{color.name} {model.name}") == arrival(color, model)
}

test "case and spacing don't matter, and names can be cut short" {
  expect parse("  RED \t Sedan ") == arrival(:red, :sedan)
  expect parse("blu v") == arrival(:blue, :van)
  expect parse(" \t") == :blank
}

test "a name is never guessed" {
  expect complaint("bl van") == "Which color: black or blue?"
  expect complaint("red s") == "Which model: sedan or suv?"
  expect complaint("reddish van")
    == "Unknown color. The colors are black, blue, gray, green, red, silver, white."
  expect complaint("red bus")
    == "Unknown model. The models are coupe, hatchback, pickup, sedan, suv, van."
}

test "every short form means its own name, unless two names share it" {
  for color in Color.all {
    for short in short_forms(color.name) {
      if short is "b" | "bl" | "g" | "gr" {
        expect complaint("{short} van").starts_with("Which color")
      } else {
        expect parse("{short} van") == arrival(color, :van)
      }
    }
  }

  for model in Model.all {
    for short in short_forms(model.name) {
      if short == "s" {
        expect complaint("red {short}").starts_with("Which model")
      } else {
        expect parse("red {short}") == arrival(:red, model)
      }
    }
  }
}

test "a body is two words" {
  expect complaint(each("red", "red van van", "é"))
    == "Type a color and a model, such as red sedan, or type help."
}

test "keywords are typed in full" {
  expect parse("End ") == :keyword(:end)
  expect parse("summary") == :keyword(:summary)
  expect parse("HELP") == :keyword(:help)
  for keyword in Keyword.all {
    for short in short_forms(keyword.name) { expect parse(short) fails Mistake { .. } }
  }
}

test "a choice is the advice unless another is typed" {
  advised = each(Action.all)
  expect parse_choice(" ", advised) == :paint(advised)
  expect parse_choice("extend", advised) == :paint(:extend)
  expect parse_choice("NEW", advised) == :paint(:new)
  expect parse_choice("cancel", advised) == :cancel
  for short in short_forms("extend") { expect parse_choice(short, advised) == :paint(:extend) }
  for short in short_forms("new") { expect parse_choice(short, advised) == :paint(:new) }
  for short in short_forms("cancel") { expect parse_choice(short, advised) == :cancel }
  expect parse_choice(each("no", "end", "red van"), advised) fails Mistake { .. }
}

test "any line is understood or refused" (line: Text) {
  _ = complaint(line)
  _ = parse_choice(line, :new) catch _ { :cancel }
}
