// These tests run the real main on a simulated network and clock.
import server/scenarios { write_bytes }

with scenarios

fn with_server(options: [Str] = [], scenario: fn()) {
  scenarios.run(main, settings: ["--listen", "127.0.0.1:8090"] + options, scenario)
}

// Sends text on the student's connection, which stays open, and returns what arrives in reply.
fn send(student: Str, text: Str) -> Text { write_bytes(student, text, 1s).bytes().utf8_lossy() }

test "a student is welcomed with the cell's limits" {
  with_server(() => {
    expect send("ann", "hello ann\r\n") == "welcome name=ann compliance=2000 step=0.5 bits=16\n"
  })
}

test "the operator chooses the limits" {
  with_server(["--compliance", "1500.5", "--step", "0.0625", "--bits", "18"], () => {
    expect send("ann", "hello ann\n") == "welcome name=ann compliance=1500.5 step=0.0625 bits=18\n"
  })
}

test "a connection that doesn't begin with hello is closed" {
  with_server(() => {
    reply = write_bytes("ann", each("queue\nhello ann\n", "x".repeat(300)), 1s)
    expect reply.bytes() == "bye reason=expected_hello\n"
    expect reply.is_closed()
  })
}
