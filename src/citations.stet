// Works out the order in which reports rest on each other. It isn't stored, since a change to one
// report's citations would move every report that rests on it.
import graph { Graph }
import ./support { Assessment, Report }

// For each report's number, the length of its longest chain of citations. Sorting by that puts a
// report after those that it cites.
pub type Depths = Map<Text, Int>

// Every report, in the order of their depths and then their numbers.
pub data Survey { assessments: List<Assessment>, depths: Depths }

// The reports come in the order of their numbers, and those of equal depth keep it.
pub fn sort_by_depth(edit reports: List<(Text, Report)>) -> Depths {
  proved require reports.strictly_sorted((a, b) => a.0 < b.0)
  claim are_depths_of(result, old reports) and is_permutation(reports, old reports)
  claim reports.all_distinct(row => row.0)
  claim reports.strictly_sorted((a, b) => comes_before(a.0, b.0, result))

  depths = depths_of(reports)
  reports.sort_by_int(((number, _)) => depths[number])
  depths
}

fn depths_of(reports: [(Text, Report)]) -> Depths {
  claim if reports.all_distinct(row => row.0) { are_depths_of(result, reports) }

  var depths = Depths()
  order = cited_first(reports)
  for done, at in order {
    invariant every i in 0..done { depths.has(reports[order[i]].0) }
    invariant every number, depth in depths {
      any row in reports {
        row.0 == number and is_just_above(depth, row.1.cites, depths)
      }
    }

    (number, report) = reports[at]
    _ = depths.get_or_insert(number, depth_above(report.cites, depths))
  }

  depths
}

// The reports' positions, each after those of the reports that it cites.
fn cited_first(reports: [(Text, Report)]) -> List<u32> {
  claim every at in result { at < reports.size }
  claim every wanted in 0..reports.size {
    any at in result { at == wanted }
  }

  var positions = Map<Str, Int>()
  for at, (number, _) in reports { positions[number] = at }
  cites = Graph.of(reports, (edges, (_, report)) => {
    for cited in report.cites { edges.add(positions[cited]) }
  })

  cites.reverse_toposort() catch _ { panic("a report rests on itself") }
}

fn depth_above(cites: [Text], depths: Depths) -> Int {
  claim is_just_above(result, cites, depths)

  var depth = 0
  for cited in cites { depth = max(depth, depths[cited] + 1) }
  depth
}

// It has just these reports, and the right depth for each.
pub spec fn are_depths_of(depths: Depths, reports: [(Text, Report)]) -> Bool {
  every number, _ in depths {
    any row in reports { row.0 == number }
  }
    and every (number, report) in reports {
      depths.get(number) is some(depth) and is_just_above(depth, report.cites, depths)
    }
}

spec fn is_just_above(depth: Int, cites: [Text], depths: Depths) -> Bool {
  depth >= 0
    and every cited in cites { depths.get(cited) is some(below) and below < depth }
    and (depth == 0 or any cited in cites { depths.get(cited) == depth - 1 })
}

pub spec fn depth(depths: Depths, number: Str) -> Int { depths.get(number) else 0 }

pub spec fn comes_before(a: Text, b: Text, depths: Depths) -> Bool {
  (depth(depths, a), a) < (depth(depths, b), b)
}

// The citations leave each report only one depth.
pub proof fn same_depths(reports: [(Text, Report)], first: Depths, second: Depths) {
  require are_depths_of(first, reports), are_depths_of(second, reports)
  claim every number: Text { first.get(number) == second.get(number) }

  prove every row in reports { depth(first, row.0) <= depth(second, row.0) } by {
    is_no_deeper(reports, first, second, row.0)
  }

  // The same goes the other way round.
  prove every row in reports { depth(second, row.0) <= depth(first, row.0) } by {
    is_no_deeper(reports, second, first, row.0)  // The same lemma, with the two swapped.
  }
}

proof fn is_no_deeper(reports: [(Text, Report)], first: Depths, second: Depths, number: Text) {
  require are_depths_of(first, reports), are_depths_of(second, reports), first.has(number)
  decreases max(depth(first, number), 0)
  claim depth(first, number) <= depth(second, number)

  if reports.first_where(row => row.0 == number) is some((_, report))
      and report.cites.first_where(it => first.get(it) == depth(first, number) - 1) is some(cited)
      and depth(first, number) > 0 {
    is_no_deeper(reports, first, second, cited)
  }
}
