// Runs the built server with little memory, so that a small archive is enough to reach its limit.
import exec
import web
import ./built { Lookback, admit, client, decide, register, set_role, sign, start }

// As many reports as one may cite, with the longest numbers.
const sources: List<Text> = List.filled_by(500, i => "TR-{i}".pad_end(64, '_'))

// Each of these takes about 35 KB, in the store and in the lookback.
fn register_large(author: web.Client, series: Str, count: Size) {
  for i in 0..count { register(author, "{series}-{i}", ["stress"], sources) }
}

fn unread_replies_leave_room_for_others(quinn: web.Client, ann: web.Client) {
  register_large(quinn, "LARGE", 300)
  expected = quinn.get_json<Lookback>("/lookback")

  // The server holds each of these 10 MB replies until it's read.
  var unread = List<web.Call>()
  for _ in 0..200 {
    unread.push(ann.open("/lookback", web.Request { max_body: 64 << 20 }) catch _ { break })
  }

  if quinn.get_json<Lookback>("/lookback") != expected { panic("the lookback changed") }
  _ = quinn.get("/plan")
  if unread.size < 20 { panic("an account can't have even a few requests under way") }
}

fn past_outlasts_a_full_store(quinn: web.Client, as_of: Str) {
  believed = quinn.get_json<Lookback>("/lookback?as_of={as_of}")

  // There's room to store these, but not for a second copy of them.
  register_large(quinn, "LATER", 1_200)
  if quinn.get_json<Lookback>("/lookback?as_of={as_of}") != believed {
    panic("a past answer changed")
  }
}

fn remove(quinn: web.Client, name: Str, removed: web.Client) {
  set_role(quinn, name, "outsider")
  _ = removed.get("/people") catch e {
    if e.code == "401" { return }
    fail e
  }

  panic("{name}'s token still works")
}

fn admin_who_fills_the_store_can_be_removed(quinn: web.Client) {
  (ada, eve) = (client("/join", "ada"), client("/join", "eve"))
  set_role(quinn, "ada", "admin")
  register_large(ada, "FLOOD", 10_000) catch e {
    if e.code != "507" { fail e }
    remove(quinn, "ada", ada)
    return remove(quinn, "eve", eve)
  }

  panic("the store never filled up")
}

fn main() {
  var server = start(memory: "2G")
  quinn = client("/login", "quinn")
  ann = admit(quinn, "ann")
  for number in sources {
    register(quinn, number, ["stress"], [])
    sign(ann, number)
  }

  withdrawn_at = decide(quinn, "/people/ann/withdrawals")
  unread_replies_leave_room_for_others(quinn, ann)
  _ = exec.stop(server, :kill, 0s)

  server = start(memory: "128M")
  past_outlasts_a_full_store(quinn, withdrawn_at)
  admin_who_fills_the_store_can_be_removed(quinn)
  _ = exec.stop(server, :kill, 0s)
}
