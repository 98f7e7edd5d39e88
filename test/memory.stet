// Runs the built server with little memory, so that a small archive is enough to reach its limit.
import exec
import web
import ./built { Lookback, admit, client, decide, register, sign, start }

// As many reports as one may cite, with the longest numbers.
const sources: List<Text> = List.filled_by(500, i => "TR-{i}".pad_end(64, '_'))

// Each of these takes about 35 KB.
fn register_large(author: web.Client, series: Str, count: Size) {
  for i in 0..count { register(author, "{series}-{i}", ["stress"], sources) }
}

fn main() {
  server = start(memory: "128M")
  quinn = client("/login", "quinn")
  ann = admit(quinn, "ann")
  for number in sources {
    register(quinn, number, ["stress"], [])
    sign(ann, number)
  }

  withdrawn_at = decide(quinn, "/people/ann/withdrawals")
  believed = quinn.get_json<Lookback>("/lookback?as_of={withdrawn_at}")

  // There's room to store these, but not for a second copy of them.
  register_large(quinn, "LATER", 1_500)
  if quinn.get_json<Lookback>("/lookback?as_of={withdrawn_at}") != believed {
    panic("a past answer changed")
  }

  _ = exec.stop(server, :kill, 0s)
}
