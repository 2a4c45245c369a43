// The record's lines, and a record that can't be written.
import server/scenarios { checkpoint, start_command, wait }
import /src/helpers { read_record }
import ./rig {
  addresses, answer, before_start, open_collector, records, repeater_a, send, with_relay,
}

with scenarios

test "a record begins with the time" {
  with_relay(() => {
    since = checkpoint()
    before = Clock.now()
    send(["hello"])
    expect before <= read_record(since.output())[0].at <= Clock.now()
  })
}

test "copies and malformed datagrams are recorded with their sender" {
  with_relay(() => {
    since = checkpoint()
    send(["fern 7 a", "fern 7 a", "hello", "fern 8 {"x".repeat(60_000)}"])
    expect records(since) == [
      "dropped fern 7 duplicate from {repeater_a}",
      "malformed from {repeater_a}",
      "malformed from {repeater_a}",
    ]
  })
}

test "if the record's pipe is closed, the relay warns, goes on forwarding, and exits with 1" {
  before_start(() => {
    open_collector()
    process = start_command("{addresses} --rate 5")
    wait(1s)
    expect process.stdout() == "listening on 127.0.0.1:8090\n"
    process.close_output()
    send(["hello", "fern 1 a"])
    expect process.stderr().contains("can't write the record")
    expect answer("") == "fern 1 a\n" and answer("ok\n") == ""
    process.signal(:term)
    expect process.wait_for_exit(1s) == 1
  })
}
