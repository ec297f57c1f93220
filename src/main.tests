// These tests run the real main on a simulated network and clock.
import server/scenarios { write_bytes }

with scenarios

fn with_server(scenario: fn()) {
  scenarios.run(main, settings: ["--listen", "127.0.0.1:8090"], scenario)
}

// Sends text on the student's connection, which stays open, and returns what arrives in reply.
fn send(student: Str, text: Str) -> Text { write_bytes(student, text, 1s).bytes().utf8_lossy() }

test "a student is welcomed by name" {
  with_server(() => { expect send("ann", "hello ann\r\n") == "welcome name=ann\n" })
}

test "a connection that doesn't begin with hello is closed" {
  with_server(() => {
    reply = write_bytes("ann", each("queue\nhello ann\n", "x".repeat(300)), 1s)
    expect reply.bytes() == "bye reason=expected_hello\n"
    expect reply.is_closed()
  })
}
