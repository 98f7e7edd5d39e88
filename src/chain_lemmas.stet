// Lemmas about chains of citations, as `Records.rests_on` defines them. Nothing here runs.
import ./citations { Depths }
import ./records { Records }

// A chain of citations can't leave a set that has all that its members cite.
pub proof fn stays_within(
  known: Records,
  sources: Set<Text>,
  number: Str,
  source: Str,
  links: Int,
) {
  require known.cite_within(number, sources)
  require every member in sources { known.cite_within(member, sources) }
  require known.rests_on(number, source, links)
  decreases max(links, 0)
  claim sources.has(source)

  prove every next: Text {
    if known.cite(number, next) and known.rests_on(next, source, links - 1) { sources.has(source) }
  } by {
    stays_within(known, sources, next, source, links - 1)
  }
}

pub proof fn sources_are_shallower(
  known: Records,
  depths: Depths,
  number: Str,
  source: Str,
  links: Int,
) {
  require citations.are_depths_of(depths, known.reports), known.rests_on(number, source, links)
  decreases max(links, 0)
  claim citations.depth(depths, source) < citations.depth(depths, number)

  prove every next: Text {
    if known.rests_on(next, source, links - 1) {
      citations.depth(depths, source) < citations.depth(depths, next)
    }
  } by {
    sources_are_shallower(known, depths, next, source, links - 1)
  }
}

pub proof fn is_uncited(known: Records, number: Text, source: Text, links: Int) {
  require every citing: Text { not known.cite(citing, source) }
  decreases max(links, 0)
  claim not known.rests_on(number, source, links)

  if links > 0 {
    prove every next: Text { not known.rests_on(next, source, links - 1) } by {
      is_uncited(known, next, source, links - 1)
    }
  }
}

proof fn chains_join(known: Records, top: Text, middle: Text, foot: Text, upper: Int, lower: Int) {
  require known.rests_on(top, middle, upper), known.rests_on(middle, foot, lower)
  decreases max(upper, 0)
  claim known.rests_on(top, foot, upper + lower)

  more_links(known, middle, foot, lower, upper + lower - 1)
  prove every next: Text {
    if known.rests_on(next, middle, upper - 1) { known.rests_on(next, foot, upper + lower - 1) }
  } by {
    chains_join(known, next, middle, foot, upper - 1, lower)
  }
}

proof fn more_links(known: Records, number: Text, source: Text, links: Int, more: Int) {
  require known.rests_on(number, source, links), links <= more
  decreases max(links, 0)
  claim known.rests_on(number, source, more)

  prove every next: Text {
    if known.rests_on(next, source, links - 1) { known.rests_on(next, source, more - 1) }
  } by {
    more_links(known, next, source, links - 1, more - 1)
  }
}

// The report has no new citations, or else it isn't on a cycle.
pub spec fn is_safe(was: Records, now: Records, number: Text) -> Bool {
  opaque
  now.have_no_cycle_through(number) or every cited: Text {
    if now.cite(number, cited) { was.cite(number, cited) }
  }
}

// Each report on a cycle has no new citations. This goes round one of `whole` links, from `start`.
// It has reached `number`, and has `links` to go.
pub proof fn cycle_is_old(
  was: Records,
  now: Records,
  start: Text,
  number: Text,
  links: Int,
  whole: Int,
) {
  require every it: Text { is_safe(was, now, it) }
  require now.rests_on(number, start, links), links <= whole <= Int.max_value()
  require number == start or now.rests_on(start, number, whole - links)
  decreases max(links, 0)
  claim was.rests_on(number, start, links)

  if number != start {
    chains_join(now, number, start, number, links, whole - links)
  }

  prove every next: Text {
    if now.cite(number, next) and next != start and now.rests_on(next, start, links - 1) {
      was.rests_on(next, start, links - 1)
    }
  } by {
    if number != start { chains_join(now, start, number, next, whole - links, 1) }

    cycle_is_old(was, now, start, next, links - 1, whole)
  }
}
