// Proofs that corrections do no harm, however many are made. Nothing here runs.
import ./authority { Code }
import ./chain_lemmas
import ./corrections { Correction, Details }
import ./record_lemmas
import ./records { made_by }
import ./state { State }
import ./support { Report }

// `State.rules` proves what this requires of every change, so no report ever rests on itself.
pub proof fn no_change_makes_a_cycle(before: State, after: State) {
  require before.is_valid(), after.follows(before), after.cites_soundly(before)
  require made_by(before, none).have_no_cycle()
  claim made_by(after, none).have_no_cycle()

  spec was = made_by(before, none)
  spec now = made_by(after, none)
  prove every number: Text { chain_lemmas.is_safe(was, now, number) } by {
    report_is_safe(before, after, number)
  }

  prove every number: Text {
    every links: Int {
      if now.rests_on(number, number, links) { was.rests_on(number, number, links) }
    }
  } by {
    chain_lemmas.cycle_is_old(was, now, number, number, links, links)
  }
}

proof fn report_is_safe(before: State, after: State, number: Text) {
  require before.is_valid(), after.follows(before), after.cites_soundly(before)
  claim chain_lemmas.is_safe(made_by(before, none), made_by(after, none), number)

  spec now = made_by(after, none)
  if before.reports.row(number) is none {
    prove every citing: Text { not now.cite(citing, number) } by {
      cites_old_reports(before, after, citing, number)
    }

    prove every links: Int { not now.rests_on(number, number, links) } by {
      chain_lemmas.is_uncited(now, number, number, links)
    }
  } else if not now.have_no_cycle_through(number) {
    same_latest(before, after, number, it => it.cites is not none)
    prove every cited: Text {
      if now.cite(number, cited) { made_by(before, none).cite(number, cited) }
    } by {
      citations_of(before, number, cited)
      citations_of(after, number, cited)
    }
  }
}

proof fn citations_of(state: State, number: Text, cited: Text) {
  spec known = made_by(state, none)
  spec last = corrections.latest(known.corrections_to(number), it => it.cites is not none)
  claim known.cite(number, cited)
    == (state.reports.row(number) is some(report)
      and any it in last?.cites else report.cites { it == cited })

  record_lemmas.lists_report(state, none, number)
}

proof fn cites_old_reports(before: State, after: State, citing: Text, cited: Text) {
  require before.is_valid(), after.follows(before), after.cites_soundly(before)
  claim if made_by(after, none).cite(citing, cited) { before.reports.row(cited) is not none }

  citations_of(after, citing, cited)
  record_lemmas.corrections_are_stored(after, none, citing)
}

// The plan has a step for each lost approval, and a report is supported if all are covered. So no
// run of voids takes a step off the plan, or makes a report supported.
pub proof fn voids_mend_nothing(
  before: State,
  after: State,
  number: Text,
  report: Report,
  discipline: Code,
) {
  require after.follows(before), identical(after.reports, before.reports)
  require identical(after.decisions, before.decisions),
    identical(after.signatures, before.signatures)
  require every key: (Text, Text) {
    if before.corrections.row(key) is none and after.corrections.row(key) is some(added) {
      added.change is :void(_, _)
    }
  }

  spec was = made_by(before, none)
  spec now = made_by(after, none)
  claim now.reports.has((number, report)) == was.reports.has((number, report))
  claim if was.show_lost(number, report, discipline) { now.show_lost(number, report, discipline) }
  claim if now.cover(number, report, discipline) { was.cover(number, report, discipline) }

  same_latest(before, after, number, it => it.title is not none)
  same_latest(before, after, number, it => it.part_family is not none)
  same_latest(before, after, number, it => it.disciplines is not none)
  same_latest(before, after, number, it => it.authors is not none)
  same_latest(before, after, number, it => it.cites is not none)
  prove if before.reports.row(number) is some(registered) {
    corrections.corrected(registered, now.corrections_to(number))
      == corrections.corrected(registered, was.corrections_to(number))
  }

  record_lemmas.lists_report(before, none, number)
  record_lemmas.lists_report(after, none, number)
  prove every row in was.corrections { now.corrections.has(row) }
  prove every id: Text {
    if was.show_voided(number, id) { now.show_voided(number, id) }
  }

  prove every signature in now.signatures_on(number) { was.signatures_on(number).has(signature) }
}

// If no new correction to a report gives a field, the last one to give it is still the same.
proof fn same_latest(before: State, after: State, number: Text, gives: fn(Details) -> Bool) {
  require after.follows(before)
  require every key: (Text, Text) {
    if key.0 == number
        and before.corrections.row(key) is none
        and after.corrections.row(key) is some(added) {
      not is_giving(added, gives)
    }
  }

  spec were = made_by(before, none).corrections
  spec are = made_by(after, none).corrections
  claim corrections.latest(records.corrections_under(are, number), gives)
    == corrections.latest(records.corrections_under(were, number), gives)

  spec old_rows = were.filter(row => row.0.0 == number and is_giving(row.1, gives))
  spec new_rows = are.filter(row => row.0.0 == number and is_giving(row.1, gives))
  prove were.strictly_sorted((a, b) => a.0 < b.0) and are.strictly_sorted((a, b) => a.0 < b.0)
  prove old_rows.strictly_sorted((a, b) => a.0 < b.0)
  prove new_rows.strictly_sorted((a, b) => a.0 < b.0)
  prove every row in new_rows { identical(before.corrections.row(row.0), some(row.1)) }
  prove every row in old_rows { identical(after.corrections.row(row.0), some(row.1)) }
  prove every row in new_rows {
    any other in were { identical(other, row) }
  }

  prove every row in old_rows {
    any other in are { identical(other, row) }
  }

  prove every row in new_rows {
    any other in old_rows { identical(other, row) }
  }

  prove every row in old_rows {
    any other in new_rows { identical(other, row) }
  }

  same_members_sorted(new_rows, old_rows, (a, b) => a.0 < b.0)
  latest_is_last(were, number, gives)
  latest_is_last(are, number, gives)
}

proof fn latest_is_last(
  rows: [((Text, Text), Correction)],
  number: Text,
  gives: fn(Details) -> Bool,
) {
  decreases rows.size

  spec last = rows.filter(row => row.0.0 == number and is_giving(row.1, gives)).last()
  claim corrections.latest(records.corrections_under(rows, number), gives)
    == if last is some(row) and row.1.change is :details(_, after) {
      some(after.value)
    } else {
      none
    }

  if rows.size > 0 { latest_is_last(rows[..rows.size - 1], number, gives) }
}

spec fn is_giving(correction: Correction, gives: fn(Details) -> Bool) -> Bool {
  correction.change is :details(_, after) and gives(after.value)
}
