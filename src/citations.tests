import ./samples

fn report(number: Text, cites: List<support.ReportNumber>) -> (Text, Report) {
  (number, Report { ..samples.report(), cites })
}

test "a depth is the longest chain of citations, whatever order the reports come in" {
  var reports: List<(Text, Report)> = [
    report("A", ["D", "B"]),
    report("B", ["C"]),
    report("C", ["D"]),
    report("D", []),
  ]
  swapped = each(0..4)
  if swapped > 0 { reports.swap(0, swapped) }
  expect depths_of(reports) == Map.of_pairs([("A", 3), ("B", 2), ("C", 1), ("D", 0)])
}

expect depths_of([]).is_empty()
