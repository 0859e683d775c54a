// These tests run the real main on a simulated network and clock.
import server/scenarios { checkpoint, run_command, send_sigterm, udp_connect_to, write_bytes }
import ./samples { crossroads_json }

with scenarios

fn with_server(scenario: fn()) {
  scenarios.run(
    main,
    settings: ["--listen", "127.0.0.1:8090", "--plan", "plan.json"],
    files: [("plan.json", crossroads_json), ("bad.json", crossroads_json.replace(`t"]`, `"]`))],
    () => {
      udp_connect_to("caller", 8090)
      scenario()
    },
  )
}

// Returns the reply, or nothing if there's none within a second.
fn ask(request: [u8], caller: Str = "caller") -> Text {
  write_bytes(caller, request, 1s).bytes().utf8_lossy()
}

test "a caller polls the lights" {
  with_server(() => {
    expect ask("7 lights\n") == "ok 7\nnorth red\nsouth red\neast red\nwest red\n"
  })
}

test "a bad command is refused, and a datagram that isn't a request gets no reply" {
  with_server(() => {
    expect ask("7 dance") == "error 7 bad_command\n"
    expect ask("7") == "error 7 bad_command\n"
    for junk in ["lights", "error 7 bad_command\n", " ", "-1 lights"] { expect ask(junk) == "" }
    expect ask([0xff, 0]) == ""
    expect ask("7 lights{" ".repeat(600)}") == ""
    expect ask("8 lights").starts_with("ok 8\n")
  })
}

test "a bad plan stops the server from starting" {
  with_server(() => {
    result = run_command("--listen 127.0.0.1:8091 --plan bad.json")
    expect result.exit_code == 2 and result.stderr.contains("isn't a movement")
    expect run_command("--listen 127.0.0.1:8091 --plan missing.json").exit_code == 2
  })
}

test "the server stops promptly when it's told to" {
  with_server(() => {
    since = checkpoint()
    send_sigterm()
    expect since.exit_codes() == [0] and checkpoint().at - since.at < 1000
  })
}
