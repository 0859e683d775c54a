// Starts and stops the built server for the scripts beside this file. The program's path is in
// PROGRAM, and a free port is in PORT.
import exec
import io
import net
import settings

// `launched` is from just before the process began.
pub data Server { process: exec.Child, port: net.Port, launched: MonotonicTime }

// Returns once the server is listening.
pub fn start(plan_json: Str) -> Server {
  program = Env.get("PROGRAM") else panic("PROGRAM isn't set")
  port = settings.port("PORT") else panic("PORT isn't set")
  io.save("plan.json", plan_json)
  command = exec.any_program(program, ["--listen", "127.0.0.1:{port}", "--plan", "plan.json"])
  launched = Clock.monotonic()
  :started(process) = exec.start(command, exec.Start { output: :pipe, error: :inherit })
    else panic("the server didn't start")
  if Exec.stream(process, :output)?.next() is none { panic("the server didn't start") }
  Server { process, port, launched }
}

pub fn Server.stop(self) {
  if exec.stop(@process, :term, 10s) is not :exited(0) { panic("the server didn't stop cleanly") }
}

pub fn connect(port: net.Port) -> net.Socket {
  :ok(socket) = Udp.connect("127.0.0.1", port) else panic("couldn't open a socket")
  socket
}
