// registry --listen HOST:PORT
//
// Services register what they can do, and clients are told as matching services come and go.
// README.md describes the protocol.

import cli
import net
import serving
import sockets
import ./server

const shutdown_grace = 4s

data Options is cli.Cli {
  listen: net.Address,  // where services, clients and operators connect
}

// The exit code is 2 for a bad option, and 1 for any other failure.
fn main() {
  Options { listen: address } = cli.read<Options>("registry")
  _serving = serving.begin()
  _ = sockets.until_signal([:term, :int], shutdown_grace, () => {
    listener = net.listen(address.host, address.port)
    port = Sockets.local_address(listener)?.endpoint()?.port else address.port.number()
    Console.line("listening on {address.line_with_port(port)}")
    server.run(listener)
  })
}
