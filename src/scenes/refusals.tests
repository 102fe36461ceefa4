// What the server's own port accepts, refuses and ignores.
import server/scenarios
import ./helpers/shop { with_server }
import ./helpers/stations { ack, ask, block, error, error_code, write_request }

with scenarios

test "the mode may be in capitals, and options are passed over" {
  with_server(() => {
    request = concat([write_request("sign.svg", mode: "OCTET"), "blksize\01428\0"])
    expect ask("ann", request) == ack(0)
  })
}

test "downloads, other modes and broken requests are refused" {
  with_server(() => {
    expect error_code(ask("ann", concat([[0, 1], "sign.svg\0octet\0"]))) == 4
    expect error_code(ask("ann", write_request("sign.svg", mode: "netascii"))) == 4
    expect error_code(ask("ann", write_request("sign.svg", mode: "mail"))) == 4
    expect error_code(ask("ann", concat([[0, 2], "sign.svg\0octet"]))) == 4
  })
}

test "a block or an acknowledgment at the server's own port is stray" {
  with_server(() => {
    expect error_code(ask("ann", block(1, "OPEN"))) == 5
    expect error_code(ask("ann", ack(1))) == 5
  })
}

test "an error or another protocol's datagram gets no answer" {
  with_server(() => {
    expect ask("ann", error(0)).is_empty()
    expect ask("ann", "hello").is_empty()
    expect ask("ann", [0]).is_empty()
  })
}
