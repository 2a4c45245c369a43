// Options, and what the relay does as it starts.
import net
import server/scenarios { wait }
import ./rig { Collector, addresses, before_start, exchange, host, run_collector }

with scenarios, Collector = rig.RequestLog()

test "--rate is required, and must be above zero" {
  rate = each("--rate 0", "")
  before_start(() => {
    result = scenarios.run_command("{addresses} {rate}")
    expect result.exit_code == 2 and result.stdout == "" and result.stderr.contains("--rate")
  })
}

test "--silence must be above zero" {
  silence = each("0s", "-1s")
  before_start(() => {
    result = scenarios.run_command("{addresses} --rate 5 --silence {silence}")

    expect result.exit_code == 2 and result.stdout == "" and result.stderr.contains("--silence")
  })
}

test "`status on` comes straight after `listening on`, with the real port" {
  before_start(() => {
    process = scenarios.start_command("{addresses} --rate 5 --status 127.0.0.1:0")
    wait(1s)
    ["listening on 127.0.0.1:8090", line] = process.stdout().lines()[..] else panic("no two lines")
    port = line.strip_prefix("status on 127.0.0.1:")?.to_int() else panic("there's no port")
    connection = net.connect(host, net.Port.of(port) else panic("it's a port")) catch _ {
      panic("the relay is listening")
    }

    expect exchange(connection, "report\n") == []
  })
}

test "if the sensors' port is taken, the relay doesn't start" {
  before_start(() => {
    _taken = net.listen_udp(host, 8090) catch _ { panic("the port is free") }
    result = scenarios.run_command("{addresses} --rate 5")
    expect result.exit_code == 1 and result.stdout == ""
  })
}

test "if the status port is taken, the relay doesn't start" {
  before_start(run_collector, () => {
    wait(1s)
    result = scenarios.run_command("{addresses} --rate 5 --status 127.0.0.1:9000")
    expect result.exit_code == 1 and result.stdout == ""
  })
}
