import ./fixtures { built_in }

test "the first word is a color or a keyword" {
  expect complete_command("r", built_in) == Completions { start: 0, candidates: ["red "] }
  expect complete_command(" BL", built_in)
    == Completions { start: 1, candidates: ["black ", "blue "] }
  expect complete_command("s", built_in).candidates == ["silver ", "summary"]
}

test "the second word is a model, and there is no third" {
  expect complete_command("red  s", built_in)
    == Completions { start: 5, candidates: ["sedan", "suv"] }
  expect complete_command("red ", built_in).candidates == built_in.model_names()
  expect complete_command("red van ", built_in).candidates.is_empty()
}

test "choices complete" { expect complete_choice("C").candidates == ["cancel"] }

test "every suggestion is a body" {
  for line in body_suggestions(built_in) {
    expect commands.parse_command(line, built_in) is :arrival(_)
  }
}

test "Up goes through each body's plain line once, before any other spelling" {
  plain = built_in.colors.flat_map(color => built_in.model_names().map(model => "{color} {model}"))
  expect body_suggestions(built_in).reversed().first_items(plain.size) == plain
}

type Case = lower | capitalized | upper

fn in_case(word: Str, case: Case) -> Text {
  match case {
    :lower => word
    :capitalized => word[..1].upper_ascii() + word[1..]
    :upper => word.upper_ascii()
  }
}

test "however a body is spelled, each key on the way to it brings a suggestion" {
  color = each(built_in.colors)
  color_case = each(Case.all)
  suggestions = body_suggestions(built_in)
  for size in 1..=color.size {
    for model in built_in.model_names() {
      for model_case in Case.all {
        line = "{in_case(color[..size], color_case)} {in_case(model, model_case)}"
        _ = commands.parse_command(line, built_in) catch _ { continue }
        for typed in 1..=line.size {
          expect suggestions.any(suggestion => suggestion.starts_with(line[..typed]))
        }
      }
    }
  }
}

test "a completion starts inside the text" (typed: Text) {
  expect complete_command(typed, built_in).start <= typed.size
}
