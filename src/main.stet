// intersection --listen HOST:PORT --plan FILE
//
// A UDP server that plays the signal cabinet of one intersection.

import cli
import io
import net
import serving
import settings
import tasks
import ./plan { Plan, PlanFile }
import ./protocol

data Options is cli.Cli {
  listen: net.Address,  // where to listen for datagrams
  plan: cli.File,       // the movements, and which may run together
}

// Returns true if it was canceled, and false if the socket failed.
fn serve(socket: net.Socket, plan: Plan) -> Bool {
  loop {
    var datagram = List<u8>()
    match Udp.receive(socket, edit datagram, protocol.max_request_size) {
      :ok(_, sender) => if protocol.answer(plan, datagram) is some(reply) {
        _ = Udp.reply(socket, sender, reply)  // A caller that gets no reply asks again.
      }
      :refused | :timed_out => {}
      :closed | :canceled | :malformed => return tasks.is_canceled()
    }
  }
}

// The exit code is 2 for a bad option, plan or address, and 1 if the socket fails later.
fn main() -> u8 {
  options = cli.read<Options>("intersection") catch e { return cli.report(e) }
  plan = Plan(settings.json_file<PlanFile>(options.plan.path())) catch e {
    return io.report(2, "intersection: {e}")
  }

  _serving = serving.begin()
  socket = net.listen_udp(options.listen.host, options.listen.port) catch e {
    return io.report(2, "intersection: {e}")
  }

  Console.line("listening on {options.listen}")
  was_told_to_stop =
    tasks.cancel_when(() => serve(socket, plan), () => { _ = Signal.wait_for_term() })
  if was_told_to_stop { 0 } else { io.report(1, "intersection: the socket failed") }
}
