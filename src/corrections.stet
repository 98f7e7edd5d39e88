// Corrections to reports. Each is a new record, and what it corrects stays as it was recorded.
import json { Json }
import ./authority { Code, Reason }
import ./support { Report, ReportNumber, Signature, Title }

pub data Correction { change: Change, reason: Reason, recorded_by: Text, recorded_at: Moment }

// A void names its signature by id, since the same details may be entered anew. Details are
// shared and not copied, since each read of a report fetches all of its corrections.
pub type Change =
  | void(signature_id: Text, signature: Signature)
  | details(before: Frozen<Details>, after: Frozen<Details>)

// Some of a report's fields. Those that a correction leaves alone are none.
pub data Details is Json {
  title: Title? = none,
  part_family: Code? = none,
  disciplines: List<Code>? = none,
  authors: List<Text>? = none,
  cites: List<ReportNumber>? = none,
} where if disciplines is some(codes) { not codes.is_empty() }

// The change that gives a report these details.
pub fn Change.to(take after: Details, report: Report) -> Change {
  before = Details {
    title: after.title.map(_ => report.title),
    part_family: after.part_family.map(_ => report.part_family),
    disciplines: after.disciplines.map(_ => report.disciplines),
    authors: after.authors.map(_ => report.authors),
    cites: after.cites.map(_ => report.cites),
  }

  :details(Frozen.of(before), Frozen.of(after))
}

pub fn Correction.new_citations(self) -> List<ReportNumber>? {
  if @change is :details(_, after) { after.cites } else { none }
}

pub fn Correction.voided_id(self) -> Text? {
  if @change is :void(signature_id, _) { signature_id } else { none }
}

// `corrections` are the report's own, in the order that they were recorded.
pub fn apply(edit report: Report, corrections: [Correction]) {
  claim report == corrected(old report, corrections)

  if last_given(corrections, it => it.title) is some(title) { report.title = title }
  if last_given(corrections, it => it.part_family) is some(code) { report.part_family = code }
  if last_given(corrections, it => it.disciplines) is some(codes) { report.disciplines = codes }
  if last_given(corrections, it => it.authors) is some(authors) { report.authors = authors }
  if last_given(corrections, it => it.cites) is some(cites) { report.cites = cites }
}

fn last_given<T: Owned>(corrections: [Correction], field: pure fn(Details) -> T?) -> T? {
  last = try corrections.last_where(
    it => it.change is :details(_, after) and field(after.value) is not none
  )
  if last.change is :details(_, after) { field(after.value) } else { none }
}

// Each field is as the last correction to give it has it, or else as it was registered.
pub spec fn corrected(report: Report, corrections: [Correction]) -> Report {
  opaque

  claim result.disciplines == report.disciplines or any it in corrections {
    it.change is :details(_, after) and after.disciplines == result.disciplines
  }

  Report {
    ..report,
    title: latest(corrections, it => it.title is not none)?.title else report.title,
    part_family: latest(corrections, it => it.part_family is not none)?.part_family
      else report.part_family,
    disciplines: latest(corrections, it => it.disciplines is not none)?.disciplines
      else report.disciplines,
    authors: latest(corrections, it => it.authors is not none)?.authors else report.authors,
    cites: latest(corrections, it => it.cites is not none)?.cites else report.cites,
  }
}

pub spec fn latest(corrections: [Correction], is_wanted: fn(Details) -> Bool) -> Details? {
  last =
    try corrections.last_where(it => it.change is :details(_, after) and is_wanted(after.value))
  if last.change is :details(_, after) { after.value } else { none }
}
