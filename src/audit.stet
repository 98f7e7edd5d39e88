// The routes that look over every report.
import json { Json }
import server/http { Request }
import server/verbs { Verbs }
import ./access { Insider }
import ./knowledge { AsOfQuery, Knowledge }
import ./lookback { Finding }
import ./state { database }

const whole_archive = http.Options { cpu: 30s, time_limit: 60s, memory: 1 << 30 }

pub fn add_routes(edit router: http.Router<Text>) {
  router.with(whole_archive, group => { group.write("GET /lookback", show_lookback) })
}

data LookbackReply { as_of: Moment?, findings: List<Finding> }
LookbackReply is Json { writes_null = true }

fn show_lookback(insider: Insider, request: Request, asked: AsOfQuery) -> LookbackReply {
  as_of = asked.settle(insider)
  database.read(request, state => {
    LookbackReply { as_of, findings: lookback.findings(Knowledge(state, as_of).assess_all()) }
  })
}
