// intersection --listen HOST:PORT --plan FILE
//
// A UDP server that plays the signal cabinet of one intersection.

must only panic explicitly

import cli
import io
import net
import serving
import settings
import tasks
import ./cabinet { Cabinet }
import ./monitor { Monitor }
import ./plan { Plan, PlanFile }
import ./protocol

data Options is cli.Cli {
  listen: net.Address,  // where to listen for datagrams
  plan: cli.File,       // the movements, and which may run together
}

const tick_length = 100ms
const hurried_tick_length = 95ms

// One task does everything, so a request never sees half of a tick. Returns true if it was
// canceled, and false if the socket failed.
fn serve(socket: net.Socket, plan: Plan) -> Bool {
  var cabinet = Cabinet(plan)
  started = Clock.monotonic()
  loop {
    // A tick is timed from after its work, so that a stall during that work can't shorten it.
    deadline = end_of_tick(cabinet.monitor, started, began: Clock.monotonic())
    if not answer_until(deadline, socket, edit cabinet) { return tasks.is_canceled() }
    cabinet.tick()
  }
}

// When the tick that the road is showing gives way to the next. Each is due at a fixed time after
// the start. A count that's behind catches up a little at a time, but not in a yellow or a
// clearance.
fn end_of_tick(road: Monitor, started: MonotonicTime, began: MonotonicTime) -> MonotonicTime {
  is_clearing = road.shown.any(signal => signal.light is :yellow | :clearance)
  shortest = if is_clearing { tick_length } else { hurried_tick_length }
  max(started + tick_length * (road.now + 1), began + shortest)
}

// Returns false if it had to stop before the deadline.
fn answer_until(deadline: MonotonicTime, socket: net.Socket, edit cabinet: Cabinet) -> Bool {
  loop {
    time_left = deadline - Clock.monotonic()
    if time_left <= 0s { return true }

    var datagram = List<u8>()
    match tasks.limit_waits(
      time_left,
      () => Udp.receive(socket, edit datagram, protocol.max_request_size),
    ) {
      :ok(_, sender) => if protocol.answer(edit cabinet, datagram) is some(reply) {
        // If the reply can't be sent in time, the caller will ask again.
        _ = tasks.limit_waits(tick_length, () => Udp.reply(socket, sender, reply))
      }
      :refused | :timed_out | :canceled => if tasks.is_canceled() { return false }
      :closed | :malformed => return false
    }
  }
}

// The exit code is 2 for a bad option, plan or address, and 1 if the socket fails later.
fn main() -> u8 {
  options = cli.read<Options>("intersection") catch e { return cli.report(e) }
  plan = Plan(settings.json_file<PlanFile>(options.plan.path())) catch e {
    return io.report(2, "intersection: {e}")
  }

  _serving = serving.begin()
  socket = net.listen_udp(options.listen.host, options.listen.port) catch e {
    return io.report(2, "intersection: {e}")
  }

  // Port 0 picks a free one.
  port = net.LocalPort.of_socket(socket) else return io.report(1, "intersection: the socket failed")
  Console.line("listening on {options.listen.line_with_port(port)}")
  was_told_to_stop =
    tasks.cancel_when(() => serve(socket, plan), () => { _ = Signal.wait_for_term() })
  if was_told_to_stop { 0 } else { io.report(1, "intersection: the socket failed") }
}
