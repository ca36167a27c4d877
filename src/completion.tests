import ./fixtures { built_in, line_2, ml }
import ./plant { Model }

test "the first word is a color or a keyword" {
  expect complete_command("r", built_in) == Completions { start: 0, candidates: ["red "] }
  expect complete_command(" BL", built_in)
    == Completions { start: 1, candidates: ["black ", "blue "] }
  expect complete_command("s", built_in).candidates == ["silver ", "summary"]
}

test "the built-in colors and the keywords are listed in one alphabetical order" {
  expect complete_command("", built_in).candidates.join(",")
    == "black ,blue ,end,gray ,green ,help,lost ,red ,silver ,summary,white "
}

test "the second word is a model, and there is no third" {
  expect complete_command("red  s", built_in)
    == Completions { start: 5, candidates: ["sedan", "suv"] }
  expect complete_command("red ", built_in).candidates == built_in.model_names()
  expect complete_command("red van ", built_in).candidates.is_empty()
}

test "choices complete" { expect complete_choice("C").candidates == ["cancel"] }

test "every suggestion is a body" {
  for line in body_suggestions(built_in) {
    expect commands.parse_command(line, built_in) is :arrival(_)
  }
}

test "Up goes through each body's plain line once, before any other spelling" {
  plain = built_in.colors.flat_map(color => built_in.model_names().map(model => "{color} {model}"))
  expect body_suggestions(built_in).reversed().first_items(plain.size) == plain
}

type Case = lower | capitalized | upper

fn in_case(word: Str, case: Case) -> Text {
  match case {
    :lower => word
    :capitalized => word[..1].upper_ascii() + word[1..]
    :upper => word.upper_ascii()
  }
}

test "however a body is spelled, each key on the way to it brings a suggestion" {
  color = each(built_in.colors)
  color_case = each(Case.all)
  suggestions = body_suggestions(built_in)
  for size in 1..=color.size {
    for model in built_in.model_names() {
      for model_case in Case.all {
        line = "{in_case(color[..size], color_case)} {in_case(model, model_case)}"
        _ = commands.parse_command(line, built_in) catch _ { continue }
        for typed in 1..=line.size {
          expect suggestions.any(suggestion => suggestion.starts_with(line[..typed]))
        }
      }
    }
  }
}

test "a completion starts inside the text" (typed: Text) {
  expect complete_command(typed, built_in).start <= typed.size
}

test "Tab lists a plant's names in its order, and a whole name wins over a longer one" {
  expect complete_command("re", line_2).candidates == ["red-pearl ", "red "]
  expect complete_command("RED", line_2).candidates == ["red "]
  expect complete_command("red-", line_2).candidates == ["red-pearl "]

  overlapping = plant_of(["endive"], ["van-long", "van"])
  expect complete_command("end", overlapping).candidates == ["end"]
  expect complete_command("endive va", overlapping).candidates == ["van-long", "van"]
  expect complete_command("endive van", overlapping).candidates == ["van"]
}

test "lost completes, and is followed by a model only if it can mean a color" {
  expect complete_command("LO", built_in).candidates == ["lost "]
  expect complete_command("lost ", built_in).candidates.is_empty()

  named = plant_of(["white", "lost", "lotus"], ["van"])
  expect complete_command("lo", named).candidates == ["lost ", "lotus "]
  expect complete_command("lost ", named).candidates == ["van"]

  longer = plant_of(["lost-wax"], ["van"])
  expect complete_command("los", longer).candidates == ["lost ", "lost-wax "]
  expect complete_command("lost", longer).candidates == ["lost "]
  expect complete_command("lost ", longer).candidates == ["van"]
}

fn plant_of(colors: [Text], models: [Text]) -> Plant {
  Plant { ..built_in, colors, models: models.map(name => Model { name, needs: ml(1, 1, 1) }) }
}

// Returns the line that the editor shows once this much is typed.
fn suggested(suggestions: [Text], typed: Str) -> Text {
  suggestions.last_where(line => line.starts_with(typed) and line != typed) else typed
}

test "suggestions are in the plant's order, but a name comes before one that it begins" {
  suggestions = body_suggestions(plant_of(["rust", "red-pearl", "ruby", "red"], ["van", "suv"]))
  expect suggestions.reversed().first_items(7).join(", ")
    == "rust van, rust suv, red van, red suv, red-pearl van, red-pearl suv, ruby van"
  expect suggested(suggestions, "r") == "rust van"
  expect suggested(suggestions, "red-") == "red-pearl van"
}

// Many of these begin others.
type Name = a | ab | abc | a1 | a1b | b | ba
type Names = List<Name> where 1 <= it.size <= 4

test "with any names, every suggestion is a body, and none turns a whole name into another" (
  colors: Names,
  models: Names,
  color_case: Case,
  model_case: Case,
) {
  sample =
    plant_of(Set.of(colors).map(name => "{name.name}"), Set.of(models).map(name => "{name.name}"))
  suggestions = body_suggestions(sample)
  for line in suggestions { expect commands.parse_command(line, sample) is :arrival(_) }
  for color in sample.colors {
    typed_color = in_case(color, color_case)
    expect suggested(suggestions, typed_color).starts_with("{typed_color} ")
    for model in sample.model_names() {
      typed = "{typed_color} {in_case(model, model_case)}"
      expect suggested(suggestions, typed).trim_end() == typed
    }
  }
}
