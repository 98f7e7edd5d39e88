// Reads the `as_of` of a request, and makes sure that the answer for that moment can never change.
//
// That may move the records' clock, which is a change to the store. So every route that answers for
// an `as_of` is added with `router.write`, even though it's a GET.
import error
import time
import server/http
import ./access { Insider }
import ./state { database }

// An empty `as_of` is refused, since its sender meant to ask about the past.
pub data AsOfQuery { as_of: Text? }
pub AsOfQuery is http.Query { null_is_none = false }

// Returns the moment that was asked about, once it's certain that no more records can fall within
// it. A write that's still being saved could, and so could a later one if the machine's clock were
// set back. Moving the records' clock past the moment rules out both.
pub fn AsOfQuery.settle(self, insider: Insider) -> Moment? {
  moment = parse_as_of(try @as_of)
    else fail error.bad_request("as_of must be a date or an RFC 3339 time", code: "bad_as_of")

  if not database.state().is_settled(moment) {
    database.change(insider.caller, (state, tx) => {
      tx.allow_when_full()
      _ = state.advance_clock(tx.now + 1ms)
      error.check(state.is_settled(moment), "as_of must be in the past", code: "not_past")
    })
  }

  moment
}

// A date stands for its last millisecond in UTC. Records are stamped in whole milliseconds.
fn parse_as_of(text: Str) -> Moment? {
  time.Date.parse(text).map(date => date.start_of_day() + 24h - 1ms) else time.parse(text)
}
