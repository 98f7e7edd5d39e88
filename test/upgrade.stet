// Runs the built server on data that was saved by the last build to have no corrections.
//
// A, B and C were registered in that order, and B cites A. Ann signed all three, and her authority
// was then withdrawn. Bo and Cy still have theirs.
import exec
import io
import web
import ./built { client, correct_citations, start }

const old_data = embed "old_data/"

// Each line has a path, and what that build answered.
const old_answers: Str = embed "old_answers.txt"

fn compare_answers(quinn: web.Client, is_wanted: fn(Str) -> Bool) {
  for line in old_answers.lines() {
    (path, answer) = line.cut(' ')
    url = Url.inside("/", path) else panic("it isn't a path: {path}")
    if is_wanted(path) and quinn.get(url).body.utf8() != answer { panic("{path} has changed") }
  }
}

fn main() {
  io.make_folders("data")
  for (name, contents) in old_data { io.save("data/{name}", contents) }
  var server = start()
  quinn = client("/login", "quinn")
  compare_answers(quinn, _ => true)

  correct_citations(quinn, "A", ["C"])
  _ = exec.stop(server, :kill, 0s)
  server = start()
  compare_answers(quinn, path => path.contains("as_of"))
  order = quinn.get_json<built.Lookback>("/lookback").findings.map(found => found.report)
  if order != ["C", "A", "B"] { panic("the lookback ignores the correction") }
  _ = exec.stop(server, :kill, 0s)
}
