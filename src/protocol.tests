import ./registry { max_clocks }

type Session { registry: Registry = Registry.new() }

// Sends a request under a fixed id, and returns its reply without the id.
fn Session.ask(edit self, request: Str) -> Text {
  reply = answer(edit @registry, "7 {request}") else return "no reply"
  expect reply.starts_with("7 ") and reply.ends_with("\n")
  reply[2..reply.size - 1]
}

test "a clock can be declared again, but not changed" {
  var session = Session {}
  expect session.ask("clock imu 32768 24") == "ok"
  expect session.ask("clock imu 32768 24\r\n") == "ok"
  expect session.ask("clock imu 32768 32") == "error conflict"
  expect session.ask("clock imu 32000 24") == "error conflict"
}

test "a declaration that's malformed or out of range is refused" {
  var session = Session {}
  arguments = each(
    "",
    "imu 1000",
    "imu 1000 32 1",
    "imu 0 32",
    "imu -5 32",
    "imu 10000000001 64",
    "imu 1000 0",
    "imu 1000 65",
    "i/u 1000 32",
    "a23456789012345678901234567890123 1000 32",
  )
  expect session.ask("clock {arguments}") == "error bad_request"
}

test "there's room for only so many clocks" {
  var session = Session {}
  for n in 0..max_clocks { expect session.ask("clock c{n} 1000 32") == "ok" }
  expect session.ask("clock extra 1000 32") == "error full"
  expect session.ask("clock c0 1000 32") == "ok"
}

test "a datagram that isn't a request gets no reply" {
  var session = Session {}
  datagram = each("", "7", "7 ok", "7 error full", "? clock imu 1000 32", "GET / HTTP/1.1")
  expect answer(edit session.registry, datagram) is none
  expect answer(edit session.registry, [0xff, ' ', 0xfe]) is none
}

test "a tick translates to its own clock exactly" (tick: u64) {
  var session = Session {}
  expect session.ask("clock tsc 2994374000 64") == "ok"
  expect session.ask("translate tsc {tick} tsc").starts_with("ok tick={tick} wraps=0 error=0")
  expect session.ask("translate tsc {tick} tsc wraps=-3").starts_with("ok tick={tick} wraps=-3 ")
}

test "a translation needs a known clock, and a tick that it can show" {
  var session = Session {}
  expect session.ask("clock imu 32768 24") == "ok"
  expect session.ask("translate cam 5 cam") == "error unknown_clock"
  expect session.ask("translate imu 5 cam") == "error unknown_clock"
  expect session.ask("translate imu 16777216 imu") == "error out_of_range"
  expect session.ask("translate imu -1 imu") == "error bad_request"
  expect session.ask("translate imu 18446744073709551616 imu") == "error bad_request"
  expect session.ask("translate imu 5 imu 2") == "error bad_request"
}
