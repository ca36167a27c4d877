import cli
import io
import ./console
import ./operator { Operator }
import ./report
import ./shift { Shift }

// Advises, for each body that arrives, whether to extend the open color block or start a new one.
// Type help at its prompt for more.
data Options {}

Options is cli.Cli

fn main() -> u8 {
  _ = cli.read<Options>("canister") catch e { return cli.report(e) }

  var operator = Operator.new(), shift = Shift.new(), exit_code: u8 = 0
  console.run(edit operator, edit shift) catch e { exit_code = io.report(1, "canister: {e}") }

  // Nothing is saved, so the summary is printed however the shift ended.
  Console.print(report.summary(shift))
  exit_code
}
