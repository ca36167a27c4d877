test "the first word is a color or a keyword" {
  expect complete_command("r") == Completions { start: 0, candidates: ["red "] }
  expect complete_command(" BL") == Completions { start: 1, candidates: ["black ", "blue "] }
  expect complete_command("s").candidates == ["silver ", "summary"]
}

test "the second word is a model, and there is no third" {
  expect complete_command("red  s") == Completions { start: 5, candidates: ["sedan", "suv"] }
  expect complete_command("red ").candidates == model_names()
  expect complete_command("red van ").candidates.is_empty()
}

test "choices complete" { expect complete_choice("C").candidates == ["cancel"] }

test "every suggestion is a body" {
  expect body_suggestions().size == color_names().size * model_names().size
  for line in body_suggestions() { expect commands.parse_command(line) is :arrival(_) }
}

test "a completion starts inside the text" (typed: Text) {
  expect complete_command(typed).start <= typed.size
}
