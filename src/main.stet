// readiness --listen HOST:PORT --config FILE --results FOLDER
// readiness --check --config FILE
//
// Tells a load balancer, over UDP, whether this machine should get work.

import cli
import net
import serving
import tasks
import ./awake { AwakeClock }
import ./config
import ./readers { Desk }
import ./reload { Inbox }
import ./responder

// Nothing is sent but the answers to probes, so their claims cover all that leaves by the network.
claim never uses network except [net.listen_udp, net.LocalPort.of_socket, Udp.receive, Udp.reply]
claim never uses Udp except [net.listen_udp, Udp.receive, Udp.reply]
claim never uses Udp.reply except [responder.answer]
claim never uses responder.answer except [responder.serve]

data Options is cli.Cli {
  listen: net.Address?,  // where probes arrive (required, except with --check)
  config: cli.File,      // the checks and their rules, in JSON
  results: cli.File?,    // the folder of the checks' results (required, except with --check)
  check: Bool,           // only say whether the config would be accepted
}

// The exit code is 0 after SIGTERM or a good --check, 2 for a bad option or config, and 1 for any
// other failure.
fn main() {
  options = cli.read<Options>("readiness")
  if options.check {
    _ = config.load(options.config.path())
    return Console.line("ok")
  }

  address = options.listen else fail cli.invalid("readiness", "--listen is needed")
  results = options.results else fail cli.invalid("readiness", "--results is needed")
  _ = net.Reload.wait(-1)  // From here on, SIGHUP asks for a reload and doesn't end the process.
  var machine = config.load(options.config.path())
  _serving = serving.begin()
  socket = net.listen_udp(address.host, address.port)
  port = net.LocalPort.of_socket(socket) else Int(address.port)  // 0 means any free one.
  Console.line("listening on {address.line_with_port(port)}")
  with Desk = readers.Dispatcher(machine.required_names(), machine.optional_names()),
      Inbox = reload.Mailbox {},
      AwakeClock = awake.Stopwatch() {
    tasks.cancel_when(
      () => responder.serve(socket, edit machine),
      () => tasks.cancel_when(
        () => readers.run(results.path()),
        () => tasks.cancel_when(
          () => reload.read_at_signals(options.config.path()),
          () => { _ = Signal.wait_for_term() },
        ),
      ),
    )
  }
}
