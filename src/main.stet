// potentiostat --listen HOST:PORT [--compliance MV] [--step MV] [--bits N] [--keep-steps N]
//
// Lets students share one simulated cell. README.md describes the protocol.

import cli
import net
import tasks
import server/listener
import server/mailbox
import ./cell { Cell, SimulatedCell }
import ./controller { Requests }
import ./expiry
import ./grid { Bits, Compliance, Grid, StepSize }
import ./program
import ./session
import ./store { Store }

// Runs students' sweep and pulse programs on one simulated cell.
data Options is cli.Cli {
  listen: net.Address,            // where students connect
  compliance: Compliance = 2000,  // the largest potential in either direction, in mV
  step: StepSize = 0.5,           // the converter's step size, in mV
  bits: Bits = 16,                // the converter's width
  keep_steps: Size = 5_000_000,   // how many steps may be kept for students with keys
}

// The controller's claims about the cell hold for the whole server, since nothing else reaches it.
claim never uses Cell except [controller.run]

// Nor does anything reach the store or the mailbox, but the functions whose claims say who is
// told what, and on whose behalf a request is made.
claim never uses Store except [controller.run, expiry.run, session.serve]
claim never uses Store.take_batch except [session.serve]
claim never uses Store.forget except [controller.answer, expiry.run]
claim never uses Store.report except [controller.run]
claim never uses Requests except [controller.run, session.serve]

spec fn is_operators(grid: Grid) -> Bool {
  any cli.read<Options>(_, _, _, _, _) returned options {
    grid == Grid { compliance: options.compliance, step: options.step, bits: options.bits }
  }
}

// The limits that the operator set are the ones that the cell is built on, that every program is
// compiled for, and that the controller holds each code to.
claim before SimulatedCell.new(grid) { is_operators(grid) }
claim before program.compile(grid, _, _) { is_operators(grid) }
claim before controller.run(grid) { is_operators(grid) }

// The exit code is 2 for a bad option, and 1 for any other failure.
fn main() {
  Options { listen: address, compliance, step, bits, keep_steps } =
    cli.read<Options>("potentiostat")
  grid = Grid { compliance, step, bits }
  with Store = store.new(keep_steps), Requests = mailbox.new(), Cell = SimulatedCell.new(grid) {
    has_listened = listener.serve(
      address.host,
      address.port,
      session.options,
      port => Console.line("listening on {address.line_with_port(port)}"),
      connection => session.serve(edit connection, grid),
      session.send_goodbye,
      background: () => tasks.cancel_when(() => controller.run(grid), expiry.run),
    )
    if not has_listened { tasks.quit(1) }
  }
}
