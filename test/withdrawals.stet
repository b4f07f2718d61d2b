// Withdraws the largest report in the built server, and sends it again after a restart.
import net
import ./harness { Client, all_held, amount_of, report, with_server }

fn full_report(revision: Int) -> Text {
  report("2026-12 tide {revision}", 100_000, i => "{i}".pad_start(200, 'x'))
}

fn withdraw_a_full_report(port: net.Port) {
  var client = Client(port)
  client.check(report("2026-11 tide 1", 100, i => "T{i}"), "OK 100")
  client.check(full_report(Int.max_value()), "OK 100000")
  client.check("WITHDRAW 2026-12 tide {Int.max_value()}", "OK 100000")
}

fn send_it_again(port: net.Port) {
  var client = Client(port)
  client.check(full_report(Int.max_value()), "ERR withdrawn")
  client.check("TOTALS", all_held(amount_of(100)))
  client.check(full_report(1), "OK 100000")
}

fn main() {
  with_server(port => withdraw_a_full_report(port))
  with_server(port => send_it_again(port))
}
