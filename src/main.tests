// These tests run the real main on a simulated network, disk and clock.
import server/scenarios { checkpoint, send_sigterm }
import ./stations { ack, ask, block, error, error_code, write_request }

with scenarios

fn with_server(scene: fn()) {
  scenarios.run(main, settings: ["--listen", "127.0.0.1:8090"], scene)
}

test "downloads, other modes and broken requests are refused" {
  with_server(() => {
    expect error_code(ask("ann", concat([[0, 1], "sign.svg\0octet\0"]))) == 4
    expect error_code(ask("ann", write_request("sign.svg", mode: "netascii"))) == 4
    expect error_code(ask("ann", write_request("sign.svg", mode: "mail"))) == 4
    expect error_code(ask("ann", concat([[0, 2], "sign.svg\0octet"]))) == 4
  })
}

test "a name that leads out of the folder is refused" {
  with_server(() => {
    for name in ["../sign.svg", "/etc/sign.svg", "old/sign.svg", "..", ""] {
      expect error_code(ask("ann", write_request(name))) == 2
    }
  })
}

test "a block or an acknowledgment at the server's own port is stray" {
  with_server(() => {
    expect error_code(ask("ann", block(1, "OPEN"))) == 5
    expect error_code(ask("ann", ack(1))) == 5
  })
}

test "an error or another protocol's datagram gets no answer" {
  with_server(() => {
    expect ask("ann", error(0)).is_empty()
    expect ask("ann", "hello").is_empty()
    expect ask("ann", [0]).is_empty()
  })
}

test "SIGTERM stops the server cleanly" {
  with_server(() => {
    since = checkpoint()
    send_sigterm()
    expect since.exit_codes() == [0]
  })
}
