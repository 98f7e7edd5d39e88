// Runs the built server on a large archive.
import exec
import json { Json }
import tasks
import web
import ./built { Lookback, admit, client, decide, register, sign, start }

// The archive is made of chains, in which each report cites the one before it.
const chains = 20
const chain_length = 1_000

data Step is Json { report: Text, engineer: Text? }
data Plan is Json { steps: List<Step> }

fn report_number(chain: Int, link: Int) -> Text { "TR-{chain}-{link}".pad_end(64, '_') }

fn fill_archive(author: web.Client, signer: web.Client) {
  _ = tasks.map_index(chains, chain => {
    for link in 0..chain_length {
      cites: List<Text> = if link == 0 { [] } else { [report_number(chain, link - 1)] }
      register(author, report_number(chain, link), ["stress"], cites)
      sign(signer, report_number(chain, link))
    }
  })

  // This one has the most disciplines and citations that a report may.
  disciplines = List.filled_by(32, i => if i == 0 { "stress" } else { "{i}".pad_end(64, '_') })
  register(
    author,
    "LARGEST",
    disciplines,
    List.filled_by(500, i => report_number(0, chain_length - 1 - i)),
  )
  sign(signer, "LARGEST")
}

fn main() {
  var server = start()
  quinn = client("/login", "quinn")
  (ann, bo) = (admit(quinn, "ann"), admit(quinn, "bo"))
  fill_archive(quinn, ann)
  withdrawn_at = decide(quinn, "/people/ann/withdrawals")
  believed = quinn.get_json<Lookback>("/lookback?as_of={withdrawn_at}")
  if believed.findings.size != chains * chain_length + 1 { panic("the lookback missed a report") }
  sign(bo, report_number(0, 0))

  _ = exec.stop(server, :kill, 0s)
  server = start()
  if quinn.get_json<Lookback>("/lookback?as_of={withdrawn_at}") != believed {
    panic("a past answer changed")
  }

  steps = quinn.get_json<Plan>("/plan").steps
  if steps.size != chains * chain_length { panic("the plan has the wrong steps") }
  if not steps.all(step => step.engineer == "bo") { panic("the plan has the wrong engineer") }
  if steps.last()?.report != "LARGEST" { panic("the plan is out of order") }
  if exec.stop(server, :term, 10s) is not :exited(0) { panic("the server didn't stop cleanly") }
}
