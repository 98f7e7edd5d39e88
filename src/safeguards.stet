// Proofs that corrections do no harm, however many are made. Nothing here runs.
import ./authority { Code }
import ./corrections { Correction, Details }
import ./records { made_by, Records }
import ./state { State }
import ./support { Report }

// `State.rules` proves what this requires of every change, so no report ever rests on itself.
pub proof fn no_change_makes_a_cycle(before: State, after: State) {
  require before.is_valid(), after.follows(before), after.cites_soundly(before)
  require made_by(before, none).have_no_cycle()
  claim made_by(after, none).have_no_cycle()

  spec was = made_by(before, none)
  spec now = made_by(after, none)
  prove every number: Text { is_safe(was, now, number) } by {
    report_is_safe(before, after, number)
  }

  prove every number: Text {
    every links: Int {
      if now.rests_on(number, number, links) { was.rests_on(number, number, links) }
    }
  } by {
    cycle_is_old(was, now, number, number, links, links)
  }
}

// The report has no new citations, or else it isn't on a cycle.
spec fn is_safe(was: Records, now: Records, number: Text) -> Bool {
  opaque
  now.have_no_cycle_through(number) or every cited: Text {
    if now.cite(number, cited) { was.cite(number, cited) }
  }
}

proof fn report_is_safe(before: State, after: State, number: Text) {
  require before.is_valid(), after.follows(before), after.cites_soundly(before)
  claim is_safe(made_by(before, none), made_by(after, none), number)

  spec now = made_by(after, none)
  if before.reports.row(number) is none {
    prove every citing: Text { not now.cite(citing, number) } by {
      cites_old_reports(before, after, citing, number)
    }

    prove every links: Int { not now.rests_on(number, number, links) } by {
      is_uncited(now, number, number, links)
    }
  } else if not now.have_no_cycle_through(number) {
    same_latest(before, after, number, it => it.cites is not none)
    prove every cited: Text {
      if now.cite(number, cited) { made_by(before, none).cite(number, cited) }
    } by {
      citations_of(before, number, cited)
      citations_of(after, number, cited)
    }
  }
}

proof fn citations_of(state: State, number: Text, cited: Text) {
  spec known = made_by(state, none)
  spec last = corrections.latest(known.corrections_to(number), it => it.cites is not none)
  claim known.cite(number, cited)
    == (state.reports.row(number) is some(report)
      and any it in last?.cites else report.cites { it == cited })

  records.lists_report(state, none, number)
}

proof fn cites_old_reports(before: State, after: State, citing: Text, cited: Text) {
  require before.is_valid(), after.follows(before), after.cites_soundly(before)
  claim if made_by(after, none).cite(citing, cited) { before.reports.row(cited) is not none }

  citations_of(after, citing, cited)
  records.corrections_are_stored(after, none, citing)
}

proof fn is_uncited(known: Records, number: Text, source: Text, links: Int) {
  require every citing: Text { not known.cite(citing, source) }
  decreases max(links, 0)
  claim not known.rests_on(number, source, links)

  if links > 0 {
    prove every next: Text { not known.rests_on(next, source, links - 1) } by {
      is_uncited(known, next, source, links - 1)
    }
  }
}

// Each report on a cycle has no new citations. This goes round one of `whole` links, from `start`.
// It has reached `number`, and has `links` to go.
proof fn cycle_is_old(
  was: Records,
  now: Records,
  start: Text,
  number: Text,
  links: Int,
  whole: Int,
) {
  require every it: Text { is_safe(was, now, it) }
  require now.rests_on(number, start, links), links <= whole <= Int.max_value()
  require number == start or now.rests_on(start, number, whole - links)
  decreases max(links, 0)
  claim was.rests_on(number, start, links)

  if number != start {
    chains_join(now, number, start, number, links, whole - links)
  }

  prove every next: Text {
    if now.cite(number, next) and next != start and now.rests_on(next, start, links - 1) {
      was.rests_on(next, start, links - 1)
    }
  } by {
    if number != start { chains_join(now, start, number, next, whole - links, 1) }
    cycle_is_old(was, now, start, next, links - 1, whole)
  }
}

proof fn chains_join(known: Records, top: Text, middle: Text, foot: Text, upper: Int, lower: Int) {
  require known.rests_on(top, middle, upper), known.rests_on(middle, foot, lower)
  decreases max(upper, 0)
  claim known.rests_on(top, foot, upper + lower)

  more_links(known, middle, foot, lower, upper + lower - 1)
  prove every next: Text {
    if known.rests_on(next, middle, upper - 1) { known.rests_on(next, foot, upper + lower - 1) }
  } by {
    chains_join(known, next, middle, foot, upper - 1, lower)
  }
}

proof fn more_links(known: Records, number: Text, source: Text, links: Int, more: Int) {
  require known.rests_on(number, source, links), links <= more
  decreases max(links, 0)
  claim known.rests_on(number, source, more)

  prove every next: Text {
    if known.rests_on(next, source, links - 1) { known.rests_on(next, source, more - 1) }
  } by {
    more_links(known, next, source, links - 1, more - 1)
  }
}

// The plan has a step for each lost approval, and a report is supported if all are covered. So no
// run of voids takes a step off the plan, or makes a report supported.
pub proof fn voids_mend_nothing(
  before: State,
  after: State,
  number: Text,
  report: Report,
  discipline: Code,
) {
  require after.follows(before), identical(after.reports, before.reports)
  require identical(after.decisions, before.decisions),
    identical(after.signatures, before.signatures)
  require every key: (Text, Text) {
    if before.corrections.row(key) is none and after.corrections.row(key) is some(added) {
      added.change is :void(_, _)
    }
  }

  spec was = made_by(before, none)
  spec now = made_by(after, none)
  claim now.reports.has((number, report)) == was.reports.has((number, report))
  claim if was.show_lost(number, report, discipline) { now.show_lost(number, report, discipline) }
  claim if now.cover(number, report, discipline) { was.cover(number, report, discipline) }

  same_latest(before, after, number, it => it.title is not none)
  same_latest(before, after, number, it => it.part_family is not none)
  same_latest(before, after, number, it => it.disciplines is not none)
  same_latest(before, after, number, it => it.authors is not none)
  same_latest(before, after, number, it => it.cites is not none)
  prove if before.reports.row(number) is some(registered) {
    corrections.corrected(registered, now.corrections_to(number))
      == corrections.corrected(registered, was.corrections_to(number))
  }

  records.lists_report(before, none, number)
  records.lists_report(after, none, number)
  prove every row in was.corrections { now.corrections.has(row) }
  prove every id: Text {
    if was.void(number, id) { now.void(number, id) }
  }

  prove every signature in now.signatures_on(number) { was.signatures_on(number).has(signature) }
}

// If no new correction to a report gives a field, the last one to give it is still the same.
proof fn same_latest(before: State, after: State, number: Text, gives: fn(Details) -> Bool) {
  require after.follows(before)
  require every key: (Text, Text) {
    if key.0 == number
        and before.corrections.row(key) is none
        and after.corrections.row(key) is some(added) {
      not is_giving(added, gives)
    }
  }

  spec were = made_by(before, none).corrections
  spec are = made_by(after, none).corrections
  claim corrections.latest(records.under(are, number), gives)
    == corrections.latest(records.under(were, number), gives)

  spec old_rows = were.filter(row => row.0.0 == number and is_giving(row.1, gives))
  spec new_rows = are.filter(row => row.0.0 == number and is_giving(row.1, gives))
  prove were.strictly_sorted((a, b) => a.0 < b.0) and are.strictly_sorted((a, b) => a.0 < b.0)
  prove old_rows.strictly_sorted((a, b) => a.0 < b.0)
  prove new_rows.strictly_sorted((a, b) => a.0 < b.0)
  prove every row in new_rows { identical(before.corrections.row(row.0), some(row.1)) }
  prove every row in old_rows { identical(after.corrections.row(row.0), some(row.1)) }
  prove every row in new_rows {
    any other in were { identical(other, row) }
  }

  prove every row in old_rows {
    any other in are { identical(other, row) }
  }

  prove every row in new_rows {
    any other in old_rows { identical(other, row) }
  }

  prove every row in old_rows {
    any other in new_rows { identical(other, row) }
  }

  same_members_sorted(new_rows, old_rows, (a, b) => a.0 < b.0)
  latest_is_last(were, number, gives)
  latest_is_last(are, number, gives)
}

proof fn latest_is_last(
  rows: [((Text, Text), Correction)],
  number: Text,
  gives: fn(Details) -> Bool,
) {
  decreases rows.size

  spec last = rows.filter(row => row.0.0 == number and is_giving(row.1, gives)).last()
  claim corrections.latest(records.under(rows, number), gives)
    == if last is some(row) and row.1.change is :details(_, after) {
      some(after.value)
    } else {
      none
    }

  if rows.size > 0 { latest_is_last(rows[..rows.size - 1], number, gives) }
}

spec fn is_giving(correction: Correction, gives: fn(Details) -> Bool) -> Bool {
  correction.change is :details(_, after) and gives(after.value)
}
