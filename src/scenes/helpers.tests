// What the scenes in this folder share. A scene runs the real main on a simulated machine, with
// piped lines or at a terminal.
import extra/tui
import server/scenarios {
  CommandResult, HostProcess, becomes_true, run_command, start_command, wait, write_file,
}

pub const ctrl_c = "\u{3}"
pub const ctrl_d = "\u{4}"
pub const ctrl_r = "\u{12}"
pub const ctrl_s = "\u{13}"
pub const right_arrow = "\u{1b}[C"
pub const end_question = "End the shift? [y/N]"

pub const one_van_summary = """
  Shift summary
  Block  Color  Bodies
      1  red         1
  Bodies: 1
  Blocks: 1
  Purges: 1
  Paint used: base coat 2200 mL, clear coat 1500 mL, hardener 550 mL.
  Of that, purged: base coat 300 mL, clear coat 200 mL, hardener 100 mL.

  """

pub const one_sedan_summary = """
  Shift summary
  Block  Color  Bodies
      1  red         1
  Bodies: 1
  Blocks: 1
  Purges: 1
  Paint used: base coat 1300 mL, clear coat 1100 mL, hardener 400 mL.
  Of that, purged: base coat 300 mL, clear coat 200 mL, hardener 100 mL.

  """

pub fn as_lines(lines: [Text]) -> Text { lines.map(line => "{line}\n").join("") }

// Pipes the lines in. A plant file's text is saved as line2.txt, and used in place of the built-in
// figures.
pub fn run_piped(lines: [Text], plant_file: Str? = none) -> CommandResult {
  file = plant_file else return run_command("", input: as_lines(lines))
  write_file("line2.txt", file)
  run_command("--plant line2.txt", input: as_lines(lines))
}

// Returns all that the console prints when it's given these lines, which have that many mistakes.
pub fn transcript(lines: [Text], plant_file: Str? = none, mistakes: Int = 0) -> Text {
  ran = run_piped(lines, plant_file)
  expect ran.stderr.lines().size == mistakes and ran.exit_code == min(mistakes, 1)
  ran.stdout
}

// Returns the three amounts on each line that begins with the label.
pub fn amounts_after(label: Str, output: Str) -> List<List<Int>> {
  output.lines()
    .filter(line => line.starts_with(label))
    .map(line => line.words().filter_map(word => word.to_int()))
}

pub fn expect_totals(output: Str, bodies: Int, blocks: Int, used: List<Int>, purged: List<Int>) {
  expect output.contains("Bodies: {bodies}\nBlocks: {blocks}\nPurges: {blocks}\n")
  expect amounts_after("Paint used:", output) == [used]
  expect amounts_after("Of that, purged:", output) == [purged]
}

// Returns what an operator would see at the terminal.
pub fn screen(console: HostProcess, rows: Int = 24) -> Text {
  var pane = tui.Pane.new(80, rows, 0)
  _ = pane.push(console.terminal_output().bytes)
  pane.frame(0).text()
}

// Types the keys, and waits for the screen to end with the text.
pub fn press(console: HostProcess, keys: Str, expected: Str) {
  console.type_text(keys)
  _ = becomes_true(1s, () => screen(console).trim_end().ends_with(expected))
  expect screen(console).trim_end().last_bytes(expected.size) == expected
}

// Takes the advice, after leaving time to read it.
pub fn accept(console: HostProcess, expected: Str) {
  wait(150ms)
  press(console, "\r", expected)
}

// Types each line, and leaves time to read the reply.
pub fn enter_lines(console: HostProcess, lines: [Str]) {
  for line in lines {
    console.type_text("{line}\r")
    wait(1s)
  }
}

// Starts the console at a terminal, and paints a red van.
pub fn start_with_red_van() -> HostProcess {
  started = start_command("", has_terminal: true)
  press(started, "", "body>")
  press(started, "red van\r", "[new]>")
  accept(started, "hardener 1950 mL.\nbody>")
  started
}

pub fn expect_one_van(output: Str) {
  expect output.ends_with(one_van_summary)
  expect output.count("Painted") == 1 and output.count("Shift summary") == 1
}

// Like expect_one_van, at a terminal whose output is redirected.
pub fn expect_one_van_logged(console: HostProcess) {
  expect console.stdout() == one_van_summary
  shown = console.terminal_output()
  expect shown.count("Painted") == 1 and not shown.contains("Shift summary")
}

// Where the conversation is when the shift is cut short, after one red van has been painted. In the
// half-typed cases, an Enter would paint a second one.
pub table Stage       | keys: Str         | prompt: Str {
  between_bodies      | ""                | "body>"
  at_the_choice       | "red van\n"       | "[extend]>"
  choice_half_typed   | "red van\next"    | "[extend]>"
  at_the_override     | "red van\nnew\n"  | "[y/N]"
  override_half_typed | "red van\nnew\ny" | "[y/N]"
}

// In some order, these bring out each kind of thing that the console says.
pub table Remark | keys: Str {
  arrives        | "red van\r"
  accepts        | "\r"
  paints         | "red van\rnew\r"
  extends        | "blue suv\rextend\r"
  overrides      | "red van\rnew\rmaybe\r\u{15}"
  says_yes       | "y\r"
  cancels        | "cancel\r"
  mistypes       | "red vna\r"
  asks_help      | "help\r"
  sums_up        | "summary\r"
}
