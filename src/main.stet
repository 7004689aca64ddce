// readiness --listen HOST:PORT
//
// Tells a load balancer, over UDP, whether this machine should get work.

import cli
import net
import serving
import tasks
import ./responder

data Options is cli.Cli {
  listen: net.Address,  // where probes arrive
}

// The exit code is 0 after SIGTERM, 2 for a bad option, and 1 for any other failure.
fn main() {
  options = cli.read<Options>("readiness")
  _serving = serving.begin()
  socket = net.listen_udp(options.listen.host, options.listen.port)
  Console.line("listening on {options.listen}")
  tasks.cancel_when(() => responder.serve(socket), () => { _ = Signal.wait_for_term() })
}
