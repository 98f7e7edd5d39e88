// Works out the order in which reports rest on each other. It isn't stored, since a change to one
// report's citations would move every report that rests on it.
import graph { Graph }
import ./support { Assessment, Report }

// For each report's number, the length of its longest chain of citations. Sorting by that puts a
// report after those that it cites.
pub type Depths = Map<Text, Int>

// Every report, in the order of their depths and then their numbers.
pub data Survey { assessments: List<Assessment>, depths: Depths }

pub fn depths_of(reports: [(Text, Report)]) -> Depths {
  claim if reports.all_distinct(row => row.0) { are_depths_of(result, reports) }

  var depths = Depths()
  for at in cited_first(reports) {
    (number, report) = reports[at]
    depths[number] = depth_above(report.cites, depths)
  }

  depths
}

// The reports' positions, each after those of the reports that it cites.
fn cited_first(reports: [(Text, Report)]) -> List<u32> {
  var positions = Map<Str, Int>()
  for at, (number, _) in reports { positions[number] = at }
  cites = Graph.of(reports, (edges, (_, report)) => {
    for cited in report.cites { edges.add(positions[cited]) }
  })

  cites.reverse_toposort() catch _ { panic("a report rests on itself") }
}

fn depth_above(cites: [Text], depths: Depths) -> Int {
  claim is_just_above(result, cites, depths)

  var depth = 0
  for cited in cites { depth = max(depth, depths[cited] + 1) }
  depth
}

// It has just these reports, and the right depth for each.
pub spec fn are_depths_of(depths: Depths, reports: [(Text, Report)]) -> Bool {
  every number, _ in depths {
    any row in reports { row.0 == number }
  }
    and every (number, report) in reports {
      depths.get(number) is some(depth) and is_just_above(depth, report.cites, depths)
    }
}

spec fn is_just_above(depth: Int, cites: [Text], depths: Depths) -> Bool {
  depth >= 0
    and every cited in cites { depths.get(cited) is some(below) and below < depth }
    and (depth == 0 or any cited in cites { depths.get(cited) == depth - 1 })
}

pub spec fn depth(depths: Depths, number: Str) -> Int { depths.get(number) else 0 }
