// Runs the built server on a large archive.
import exec
import tasks
import web
import ./built {
  Lookback, Plan, Step, admit, client, correct_citations, decide, register, sign, start,
}

// The archive is made of chains, in which each report cites the one before it.
const chains = 20
const chain_length = 1_000

fn report_number(chain: Int, link: Int) -> Text { "TR-{chain}-{link}".pad_end(64, '_') }

fn fill_archive(author: web.Client, signer: web.Client) {
  _ = tasks.map_index(chains, chain => {
    for link in 0..chain_length {
      cites: List<Text> = if link == 0 { [] } else { [report_number(chain, link - 1)] }
      register(author, report_number(chain, link), ["stress"], cites)
      sign(signer, report_number(chain, link))
    }
  })

  // This one has the most disciplines and citations that a report may.
  disciplines = List.filled_by(32, i => if i == 0 { "stress" } else { "{i}".pad_end(64, '_') })
  register(
    author,
    "LARGEST",
    disciplines,
    List.filled_by(500, i => report_number(0, chain_length - 1 - i)),
  )
  sign(signer, "LARGEST")
}

fn has_deepest(reader: web.Client, depth: Int) -> Bool {
  reader.get_json<Plan>("/plan").steps.last()?.depth == depth
}

// Joins the chains into one, and then corrects its foot.
fn correct_archive(manager: web.Client) {
  for chain in 1..chains {
    correct_citations(manager, report_number(chain, 0), [
      report_number(chain - 1, chain_length - 1),
    ])
  }

  (foot, top) = (report_number(0, 0), report_number(chains - 1, chain_length - 1))
  if not has_deepest(manager, chains * chain_length - 1) { panic("the chains weren't joined") }
  register(manager, "BASE", ["stress"], [])
  correct_citations(manager, foot, ["BASE"])
  if not has_deepest(manager, chains * chain_length) { panic("the top didn't rise") }
  correct_citations(manager, foot, [])
  if not has_deepest(manager, chains * chain_length - 1) { panic("the top didn't fall") }

  // These have to look through the whole chain.
  correct_citations(manager, "LARGEST", List.filled_by(500, i => report_number(chains - 1, i)))
  correct_citations(manager, foot, [top]) catch e {
    if e.code == "409" { return }
    fail e
  }

  panic("a report rests on itself")
}

fn main() {
  var server = start()
  quinn = client("/login", "quinn")
  (ann, bo) = (admit(quinn, "ann"), admit(quinn, "bo"))
  fill_archive(quinn, ann)
  withdrawn_at = decide(quinn, "/people/ann/withdrawals")
  believed = quinn.get_json<Lookback>("/lookback?as_of={withdrawn_at}")
  if believed.findings.size != chains * chain_length + 1 { panic("the lookback missed a report") }
  sign(bo, report_number(0, 0))

  _ = exec.stop(server, :kill, 0s)
  server = start()
  if quinn.get_json<Lookback>("/lookback?as_of={withdrawn_at}") != believed {
    panic("a past answer changed")
  }

  steps = quinn.get_json<Plan>("/plan").steps
  if steps.size != chains * chain_length { panic("the plan has the wrong steps") }
  if not steps.all(step => step.engineer == "bo") { panic("the plan has the wrong engineer") }
  if steps.last()?.report != "LARGEST" { panic("the plan is out of order") }

  // Once Ann has authority again, every step goes back to her.
  _ = decide(quinn, "/people/ann/grants", from: "{Clock.now()}")
  if quinn.get_json<Plan>("/plan").steps != steps.map(step => Step { ..step, engineer: "ann" }) {
    panic("the steps didn't go back to their signer")
  }

  // Quinn wrote them all, so someone else has to correct them.
  max = client("/join", "max")
  built.set_role(quinn, "max", "manager")
  correct_archive(max)
  if quinn.get_json<Lookback>("/lookback?as_of={withdrawn_at}") != believed {
    panic("a correction changed a past answer")
  }

  if exec.stop(server, :term, 10s) is not :exited(0) { panic("the server didn't stop cleanly") }
}
