import ./fixtures { Color, Model, built_in, built_in_body, ml }

fn parse(line: Str) -> Command { parse_command(line, built_in) }

fn arrival(color: Color, model: Model) -> Command { :arrival(built_in_body(color, model)) }

fn complaint(line: Str) -> Text {
  _ = parse(line) catch mistake { return mistake.message }
  "accepted"
}

// Returns each way to cut the name short.
fn short_forms(name: Str) -> List<Text> { List.filled_by(name.size - 1, at => "{name[..at + 1]}") }

test "every color and model can be typed" {
  color = each(Color.all)
  model = each(Model.all)
  expect parse("{color.name} {model.name}") == arrival(color, model)
}

test "case and spacing don't matter, and names can be cut short" {
  expect parse("  RED \t Sedan ") == arrival(:red, :sedan)
  expect parse("blu v") == arrival(:blue, :van)
  expect parse(" \t") == :blank
}

test "a name is never guessed" {
  expect complaint("bl van") == "Which color: black or blue?"
  expect complaint("red s") == "Which model: sedan or suv?"
  expect complaint("reddish van")
    == "Unknown color. The colors are black, blue, gray, green, red, silver, white."
  expect complaint("red bus")
    == "Unknown model. The models are coupe, hatchback, pickup, sedan, suv, van."
}

test "every short form means its own name, unless two names share it" {
  for color in Color.all {
    for short in short_forms(color.name) {
      if short is "b" | "bl" | "g" | "gr" {
        expect complaint("{short} van").starts_with("Which color")
      } else {
        expect parse("{short} van") == arrival(color, :van)
      }
    }
  }

  for model in Model.all {
    for short in short_forms(model.name) {
      if short == "s" {
        expect complaint("red {short}").starts_with("Which model")
      } else {
        expect parse("red {short}") == arrival(:red, model)
      }
    }
  }
}

test "a body is two words" {
  expect complaint(each("red", "red van van", "é"))
    == "Type a color and a model, such as red sedan, or type help."
}

test "keywords are typed in full" {
  expect parse("End ") == :keyword(:end)
  expect parse("summary") == :keyword(:summary)
  expect parse("HELP") == :keyword(:help)
  for keyword in Keyword.all {
    for short in short_forms(keyword.name) { expect parse(short) fails Mistake { .. } }
  }
}

const loss_form = "Type lost and three amounts in mL, such as lost 200 0 50."

test "a loss is lost, in full, and three amounts in digits" {
  expect parse("lost 200 0 50") == :loss(ml(200, 0, 50))
  expect parse(" LoSt\t1000000  007 1 ") == :loss(ml(1_000_000, 7, 1))
  for line in ["lost", "lost 200", "lost van", "lost 1 2", "lost 1 2 3 4"] {
    expect complaint(line) == loss_form
  }

  for line in ["los 1 1 1", "losts 1 1 1", "lost1 1 1"] {
    expect complaint(line) == "Type a color and a model, such as red sedan, or type help."
  }
}

test "each of a loss's amounts is checked" {
  bad = each(
    "-5",
    "-0",
    "+5",
    "1.5",
    "1e3",
    "1,000",
    "1_0",
    "5ml",
    "٥",
    "1000001",
    "18446744073709551617",
  )
  expect complaint(each("lost {bad} 0 0", "lost 0 {bad} 0", "lost 0 0 {bad}")) == loss_form
}

test "a line that names a body still does, even if it begins with lost" {
  color = each("lost", "lost-wax")
  numbered = plant.Model { name: "200", needs: ml(1, 1, 1) }
  sample = Plant { ..built_in, colors: ["red", color], models: built_in.models + [numbered] }
  for (line, model) in [
    ("lost van", "van"),
    ("LOST v", "van"),
    ("lost 200", "200"),
    ("lost 2", "200"),
  ] {
    expect parse_command(line, sample) is :arrival(body)
      and body.color == color
      and body.model == model
  }

  expect parse_command("lost 200 0 50", sample) == :loss(ml(200, 0, 50))
  expect parse_command("lost s", sample) fails Mistake { message: "Which model: sedan or suv?" }
  expect parse_command(each("lost", "lost 300", "lost 200 0"), sample) fails Mistake {
    message: loss_form,
  }
}

test "a choice is the advice unless another is typed" {
  advised = each(Action.all)
  expect parse_choice(" ", advised) == :paint(advised)
  expect parse_choice("extend", advised) == :paint(:extend)
  expect parse_choice("NEW", advised) == :paint(:new)
  expect parse_choice("cancel", advised) == :cancel
  for short in short_forms("extend") { expect parse_choice(short, advised) == :paint(:extend) }
  for short in short_forms("new") { expect parse_choice(short, advised) == :paint(:new) }
  for short in short_forms("cancel") { expect parse_choice(short, advised) == :cancel }
  expect parse_choice(each("no", "end", "red van"), advised) fails Mistake { .. }
}

test "any line is understood or refused" (line: Text) {
  _ = complaint(line)
  _ = parse_choice(line, :new) catch _ { :cancel }
}
