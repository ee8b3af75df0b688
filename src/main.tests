// These tests run the real main on a simulated network and clock.
import server/scenarios { checkpoint, run_command, send_sigterm, udp_connect_to, wait, write_bytes }

with scenarios

fn with_server(scenario: fn()) {
  scenarios.run(main, settings: ["--listen", "127.0.0.1:8090"], scenario)
}

// Sends one datagram, and returns the reply, or "" if there's none.
fn send(tool: Str, request: Str) -> Text {
  udp_connect_to(tool, 8090)
  write_bytes(tool, request, 100ms).bytes().utf8_lossy()
}

test "tools share the clocks, and each gets its own reply" {
  with_server(() => {
    expect send("a", "a1 clock imu 32768 24") == "a1 ok\n"
    expect send("b", "b1 clock imu 32768 32") == "b1 error conflict\n"
  })
}

test "junk and oversized datagrams are dropped, and the server carries on" {
  with_server(() => {
    request = "1 clock imu 32768 24"
    expect send("a", "hello") == ""
    expect send("a", request.pad_end(protocol.max_request_size + 1)) == ""
    expect send("a", request.pad_end(protocol.max_request_size)) == "1 ok\n"
  })
}

test "of tools that declare one name differently at the same time, exactly one wins" {
  with_server(() => {
    replies = simulate(
      only: [],
      () => tasks.map_index(3, i => send("tool-{i}", "1 clock imu 1000 {30 + i}")),
    )
    expect replies.sorted() == ["1 error conflict\n", "1 error conflict\n", "1 ok\n"]
  })
}

test "--max-delay, or else 250 ms, is how long readings are ignored after a reset" {
  (flag, limit_ms) = each(("", 250), ("--max-delay 2s", 2000))
  settings = "--listen 127.0.0.1:8090 {flag}".words().map(word => Text(word))
  scenarios.run(main, settings: settings, () => {
    for name in ["a", "b"] { expect send("a", "1 clock {name} 1000 32") == "1 ok\n" }
    start = checkpoint().at
    expect send("a", "2 reset a") == "2 ok\n"
    while checkpoint().at - start < limit_ms + 200 {
      elapsed = checkpoint().at - start
      reply = send("a", "3 sample a {elapsed} b {elapsed}")
      expect reply.contains("source=ignored") == (elapsed <= limit_ms)
    }
  })
}

test "a --max-delay under 1 ms or over 60 s is refused" {
  with_server(() => {
    run = run_command("--listen 127.0.0.1:8091 --max-delay {each("999us", "61s")}")
    expect run.exit_code == 2 and run.stdout == ""
    expect run.stderr.contains("has to be from 1ms to 60s")
  })
}

test "the server listens with a --max-delay of 1 ms or of 60 s" {
  settings: List<Text> = ["--listen", "127.0.0.1:8090", "--max-delay", each("1ms", "60s")]
  scenarios.run(main, settings: settings, () => {
    expect send("a", "1 clock cam 1000000 32") == "1 ok\n"
  })
}

test "SIGTERM stops the server at once" {
  with_server(() => {
    since = checkpoint()
    send_sigterm()
    expect since.exit_codes() == [0] and checkpoint().at - since.at < 1000
  })
}

test "the server's own clock counts the wraps in a silence" {
  with_server(() => {
    expect send("a", "1 clock imu 1000 12") == "1 ok\n"
    expect send("a", "2 clock host 1000 64") == "2 ok\n"
    start = checkpoint().at
    expect send("a", "3 sample imu 0 host 0") == "3 ok sample=kept source=steady target=steady\n"
    wait(60s)
    elapsed = checkpoint().at - start
    expect send("b", "4 translate imu {elapsed % 4096} host").starts_with("4 ok tick={elapsed} ")
  })
}

test "tools that submit at the same time all add to one graph" {
  with_server(() => {
    for n in 0..4 { expect send("a", "1 clock c{n} 1000000 32") == "1 ok\n" }
    replies = simulate(
      only: [],
      () => tasks.map_index(3, n => send("tool-{n}", "1 sample c{n} {n}000 c{n + 1} {n + 1}000")),
    )
    expect replies.all(reply => reply == "1 ok sample=kept source=steady target=steady\n")
    expect send("a", "2 translate c0 5 c3").starts_with("2 ok tick=3005 ")
  })
}

test "delays that tools state at the same time all apply, for every tool" {
  with_server(() => {
    for n in 0..4 { expect send("a", "1 clock c{n} 1000000 32") == "1 ok\n" }
    replies = simulate(only: [], () => tasks.map_index(3, n => {
      send("tool-{n}", "1 delay c{n} c{n + 1} {n + 1}000")
        + send("tool-{n}", "2 sample c{n} 50 c{n + 1} 50")
    }))

    expect replies.all(reply => reply == "1 ok\n2 ok sample=kept source=steady target=steady\n")
    expect send("a", "3 translate c0 50 c3").starts_with("3 ok tick=44 ")
  })
}
