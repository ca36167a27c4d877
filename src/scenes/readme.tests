// The shift that README.md shows.
import server/scenarios { start_command }
import ../main { with_console }
import ./helpers { enter_lines, press, screen }

const readme: [u8] = embed "../../README.md"

// Returns the README's first indented block, without its indent.
fn example() -> List<Text> {
  block = readme.utf8_lossy().split_text("\n\n").first_where(part => part.starts_with("    "))
    else panic("README.md has no example")
  block.lines().map(line => "{line[4..]}")
}

// Returns what follows the line's prompt, if it has one.
fn answer_in(line: Str) -> Text? {
  (_, answer) = line.cut_text(if line.contains("[y/N]") { "[y/N]" } else { ">" })
  "{(try answer).trim()}"
}

test "the README's example runs as shown" with scenarios {
  with_console(() => {
    started = start_command("", has_terminal: true)
    press(started, "", "body>")
    for answer in example().filter_map(answer_in) { enter_lines(started, [answer]) }
    expect started.wait_for_exit(1s) == 0
    expect screen(started, rows: 50).trim_end() == example().join("\n")
  })
}
