// These tests run the real main on a simulated network and clock.
import tasks
import server/scenarios { checkpoint, send_sigterm, wait, write_bytes }
import ./helpers { behind_wave, samples_of, shine, three_flashes }

const check_line =
  "check rhythm={three_flashes} timing=0.1 period=0.2 cycles=3 rate=20 contrast=200\n"

const ready_line = "ready three flashes every 10 seconds\n"

fn with_server(scenario: fn()) {
  scenarios.run(main, settings: ["--listen", "127.0.0.1:8090"], scenario)
}

// Sends text on the named connection, and returns what arrives within a second.
fn send(connection: Str, text: Str) -> Text {
  write_bytes(connection, text, 1s).bytes().utf8_lossy()
}

test "a check is accepted" with scenarios {
  with_server(() => { expect send("crew", check_line) == ready_line })
}

test "a bad first line closes the connection" with scenarios {
  with_server(() => {
    reply = write_bytes("a", "100 100 100\n{check_line}", 1s)
    expect reply.bytes() == "error the first line must begin with check\n"
    expect reply.is_closed()

    expect send("b", "check rate=20\n") == "error rhythm is missing\n"
    expect send("c", "check {"x".repeat(65_536)}\n")
      == "error a line may have at most 65536 bytes\n"
  })
}
