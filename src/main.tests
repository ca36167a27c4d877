// What needs main's private names. The other tests of the whole console are in scenes/, by subject.
import exec { Exec }
import system { FakeStdout }
import unix { FakeStderr, FakeTerminal, Stderr }
import server/scenarios { run_command }
import ./fixtures { built_in }
import ./operator { Operator }
import ./scenes/helpers { Stage, expect_one_van, one_van_summary }

// Runs a scene, in which the real main can be started on a simulated machine.
pub fn with_console(scene: fn()) { scenarios.run(main, autostart: false, scene) }

test "it takes no operands" with scenarios {
  with_console(() => {
    expect run_command("extra").exit_code == 2
    expect run_command("--help").stdout.contains("usage")
  })
}

// Standard input that fails where it would have ended.
shared type BrokenInput { unread: List<u8> }

BrokenInput is Stdin {
  fn read(edit self, _max_bytes: Int) -> Stdin.read {
    if @unread.is_empty() { :failed(:other) } else { :ok([@unread.remove(0)]) }
  }

  fn read_into(edit self, edit into: [u8]) -> Stdin.read_into {
    if @unread.is_empty() { return :failed(:other) }
    into[0] = @unread.remove(0)
    :ok(1)
  }

  fn open_file(self) -> Stdin.open_file { :stream }
  fn stat_file(self) -> Stdin.stat_file { :stream }
}

test "if the input can't be read, the summary is printed and a waiting body isn't painted"
    with Stdin = BrokenInput { unread: [] },
      Terminal = FakeTerminal { attached: false },
      Console, Stdout = FakeStdout.new(),
      Stderr = FakeStderr.new() {
  Exec.standard_stream.answer_next(:failed(:other))
  stage = each(Stage.all)
  Stdin.unread = copy "red van\n\n{stage.keys}".bytes
  var broken = Operator.new()
  expect run_shift(edit broken, built_in) == 1
  output = Stdout.out.utf8_lossy()
  expect output.ends_with("{stage.prompt}\n{one_van_summary}")
  expect_one_van(output)
  expect Stderr.bytes.utf8_lossy().lines()
    == [`canister: "standard input": the system reported an error`]
}
