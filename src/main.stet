// relay --listen HOST:PORT --collector HOST:PORT --rate N [--hold 2s] [--silence 15m]
//   [--status HOST:PORT]

must only panic explicitly

import cli
import error
import io
import net
import serving
import settings
import tasks
import ./backlog { Backlog }
import ./client
import ./collector
import ./forgets { Forgets }
import ./intake
import ./ledger
import ./monitor { Monitor }
import ./pace { Pace }
import ./printer { Printer }
import ./record
import ./relay
import ./sensors
import ./status

// An event has one way through the relay, so the claims on these functions cover every event.
claim never uses Backlog.push except [intake.pass_on]
claim never uses Backlog.put_back except [collector.forward]
claim never uses Backlog.pop except [backlog.next, relay.report_leftovers]
claim never uses backlog.next except [collector.run]
claim never uses collector.forward except [collector.run]
claim never uses collector.Link.deliver except [collector.forward]
claim never uses Pace.try_take except [collector.Link.deliver]
claim never uses collector.ask except [collector.Link.deliver]
claim never uses Net.write except [collector.ask, client.Client.send]
claim never uses ledger.Ledger.note_sent except [collector.forward]
claim never uses record.missing except [intake.pass_on, collector.forward, relay.report_leftovers]

claim never uses Monitor.note except [
  intake.take_in,
  intake.pass_on,
  collector.count_unless_forgotten,
]

claim never uses collector.count_unless_forgotten except [collector.forward, relay.report_leftovers]
claim never uses client.Client.send except [status.run]

// There's one way to have a sensor forgotten, too.
claim never uses Forgets.push except [status.answer_to]
claim never uses Forgets.take_all except [intake.run]
claim never uses Forgets.answer except [intake.run]
claim never uses intake.forget except [intake.run]
claim never uses sensors.Sensors.forget except [intake.forget]
claim never uses Backlog.forget except [intake.forget]
claim never uses Monitor.forget except [intake.forget]
claim never uses ledger.Ledger.forget except [collector.run]

// Any other way to print would block the relay for a slow reader, and then drop what it printed.
claim never uses Stdout except [io.write_stdout, cli.read]
claim never uses io.write_stdout except [printer.run]
claim never uses Printer.pop_batch except [printer.run]

// Relays sensors' events to a collector, in counter order and without duplicates.
data Options is cli.Cli {
  listen: net.Address,        // where the sensors send their datagrams
  collector: settings.Peer,   // where to forward the events
  rate: pace.Rate,            // how many requests the collector allows each second
  hold: Duration = 2s,        // how long an event may wait for earlier counters
  silence: monitor.Silence?,  // how long a sensor may go without an accepted event
  status: net.Address?,       // where to take requests for a report, or to forget a sensor
}

// The exit code is 2 for a bad option, and 1 for any other failure.
fn main() {
  options = cli.read<Options>("relay")
  _serving = serving.begin()
  socket = net.listen_udp(options.listen.host, options.listen.port)
  port = LocalPort.of_socket(socket) else panic("a listening socket has a port")
  listener = if options.status is some(address) {
    some(net.listen(address.host, address.port))
  } else {
    none
  }

  with Backlog = backlog.new(),
      Forgets = forgets.new(),
      Pace = pace.new(options.rate),
      Printer = printer.new(),
      Monitor = monitor_for(options) {
    record.listening(options.listen.line_with_port(port))
    if options.status is some(address) and listener is some(open) {
      status_port = LocalPort.of_conn(open) else panic("a listening socket has a port")
      record.status_on(address.line_with_port(status_port))
    }

    end = tasks.cancel_when(
      () => relay.run(socket, options.collector, options.hold, wait_for_stop),
      () => {
        // The clients get the stop signal for themselves, so the relay's stop never waits for them.
        if listener is some(open) { tasks.cancel_when(() => status.run(open), wait_for_stop) }
        _ = tasks.sleep(forever)
      },
    )

    match end {
      :canceled => {}
      :socket_failed => fail error.other("the sensors' socket failed")
      :record_failed => fail error.other("some of the record couldn't be written")
    }
  }
}

fn monitor_for(options: Options) -> monitor.Watch {
  is_needed = options.silence is not none or options.status is not none
  if is_needed { monitor.new(options.silence) } else { monitor.off() }
}

fn wait_for_stop() { _ = Signal.wait_for_term() }
