import ./fixtures { line_2, line_2_file }

fn reasons(contents: [u8]) -> List<Text> {
  _ = parse(contents) catch refused { return refused.reasons }
  []
}

test "a file is read into its plant" { expect parse(line_2_file) == line_2 }

test "Windows line ends, a byte order mark and any bytes in a comment are fine" {
  expect parse("\u{feff}" + line_2_file.replace("\n", "\r\n")) == line_2
  expect parse(concat(["#", [0xe9, 0, 0xff, 0xe2], "\n\n", line_2_file.trim_end()])) == line_2
}

test "the lines may be in any order, which is then the order of the names" {
  expect parse(line_2_file.lines().reversed().join("\n"))
    == Plant { ..line_2, colors: line_2.colors.reversed(), models: line_2.models.reversed() }
}

test "every bad line gets its reason, in order" {
  expect reasons(
    line_2_file + """
      color RED
      model bus 0 900 300
      needs blue van 1 1 1
      change white * 1 1 1
      change black white 900 300 100
      model ute 1.5 1 1

      needs red bus 1 1 1
      canister 1 1 1
      """
  )
    == [
      "line 14: an earlier line has already set the color red.",
      "line 15: a body needs at least 1 mL of base coat.",
      "line 16: no good line defines the color blue.",
      "line 17: only FROM may be *, and TO has to be a color.",
      "line 18: an earlier line has already set the change from black to white.",
      "line 19: an amount is a whole number of mL from 0 to 1000000.",
      "line 21: no good line defines the model bus.",
      "line 22: an earlier line has already set the canister.",
    ]
}

test "a missing kind of line is one reason, but only if no line is bad" {
  kind = each("canister", "purge", "color", "model")
  lines = ["canister 9 9 9", "purge 1 1 1", "color red", "model van 1 1 1"]
  others = lines.filter(line => not line.starts_with(kind)).join("\n")
  expect reasons(others) == ["there is no {kind} line."]
  expect reasons("{others}\n{kind}").map(reason => reason.first_bytes(7)) == ["line 4:"]
  expect reasons("") == ["there is no canister line."]
}

test "a body that wouldn't fit is named, with the short component" {
  expect reasons(line_2_file.replace("white 900", "white 3600")).is_empty()
  expect reasons(line_2_file.replace("white 900", "white 3601")) == [
    "the white van needs 2400 mL of base coat after a purge of 3601 mL, "
      + "but a full canister holds 6000 mL.",
  ]
}

test "a 61st color or a 31st model is a bad line, and defines nothing" {
  var file = "canister 9 9 9\npurge 1 1 1\n"
  for n in 1..=60 { file += "color c{n}\n" }
  for n in 1..=30 { file += "model m{n} 1 1 1\n" }
  expect reasons(file).is_empty()
  expect reasons(file + "color c61\nmodel m31 1 1 1\nneeds c61 m1 1 1 1\nneeds c1 m31 1 1 1") == [
    "line 93: a plant has at most 60 colors.",
    "line 94: a plant has at most 30 models.",
    "line 95: no good line defines the color c61.",
    "line 96: no good line defines the model m31.",
  ]
}

// What a line sets, and the lines that it relies on. Colors and models share their names.
table Setting | subject: Str | amounts: Str | uses: [Str] {
  canister    | "canister"   | "9 9 9"      | []
  purge       | "purge"      | "1 1 1"      | []
  color_a     | "color a"    | ""           | []
  color_b     | "color b"    | ""           | []
  model_a     | "model a"    | "1 1 1"      | []
  model_b     | "model b"    | "1 1 1"      | []
  needs_a_b   | "needs a b"  | "1 1 1"      | ["color a", "model b"]
  needs_b_a   | "needs b a"  | "1 1 1"      | ["color b", "model a"]
  change_a_a  | "change a a" | "1 1 1"      | ["color a"]
  change_a_b  | "change a b" | "1 1 1"      | ["color a", "color b"]
  change_b_a  | "change b a" | "1 1 1"      | ["color a", "color b"]
  change_to_a | "change * a" | "1 1 1"      | ["color a"]
}

data SampleLine { setting: Setting, is_garbled: Bool }

test "the bad lines are those that a plain reading of the rules finds" (lines: List<SampleLine>) {
  var file = "", expected = List<Text>()
  for index, line in lines {
    setting = line.setting
    file += "{setting.subject} {setting.amounts} {if line.is_garbled { "?" } else { "" }}\n"
    is_defined = setting.uses.all(subject => {
      lines.any(other => not other.is_garbled and other.setting.subject == subject)
    })

    if line.is_garbled or not is_defined or lines[..index].has(line) {
      expected.push("line {index + 1}")
    }
  }

  numbered = reasons(file).filter(reason => reason.starts_with("line "))
  expect numbered.map(reason => "{reason.cut(':').0}") == expected
}
