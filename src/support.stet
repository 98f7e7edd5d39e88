// Test reports, and whether their signatures support them.
import json { Json }
import server/store
import ./authority { Authorities, Code, Scope }

const number_characters =
  ascii_set_where(c => c is 'A'..='Z' | 'a'..='z' | '0'..='9' | '-' | '_' | '.')

// The supplier's own number for a report, such as TR-1042. It has to work as part of a path.
pub type ReportNumber = Text
  where 1 <= it.size <= 64
      and not it.starts_with(".")
      and it.bytes.all(byte => number_characters.has(byte)),
    "must be 1 to 64 letters, digits, hyphens, underscores or dots, and not begin with a dot"

pub type Title = Text
  where it.size <= 500 and not it.is_blank(), "must be 1 to 500 bytes, and not blank"

pub data Report {
  title: Title,
  part_family: Code,
  disciplines: List<Code>,  // Each of these needs a signature.
  authors: List<Text>,
  cites: List<ReportNumber>,
  recorded_by: Text,
  recorded_at: Moment,
} where not disciplines.is_empty()

pub Report is store.Row { removed = ["depth"] }

// The authority that it takes to sign this report for a discipline.
pub fn Report.scope(self, discipline: Code) -> Scope {
  Scope { discipline, part_family: @part_family }
}

// One that was made on paper is recorded afterward, by someone other than its signer.
pub data Signature is Json {
  signer: Text,
  discipline: Code,
  signed_at: Moment,
  recorded_by: Text,
  recorded_at: Moment,
} where signed_at <= recorded_at

pub fn Signature.is_on_paper(self) -> Bool { @recorded_by != @signer }

pub data Verdict { signature: Signature, is_valid: Bool }

pub type Status = supported | unsupported | awaiting_signatures

// How far a report's own signatures support it.
pub data Assessment {
  number: ReportNumber,
  report: Report,
  verdicts: List<Verdict>,
  voided: List<Signature>,  // These get no verdict, but people have relied on them.
  status: Status,
  lost: List<Code>,      // The required disciplines that were signed, but have no valid signature.
  unsigned: List<Code>,  // Those that nobody has signed yet.
}

// Its report, its verdicts and what was voided decide the rest, down to the order of each list.
pub spec fn Assessment.follows_from_verdicts(self) -> Bool {
  @lost == @report.disciplines.filter(
    it => has_any(@verdicts, @voided, it) and not has_valid(@verdicts, it)
  )
    and @unsigned == @report.disciplines.filter(it => not has_any(@verdicts, @voided, it))
    and (@status is :supported) == @report.disciplines.all(it => has_valid(@verdicts, it))
    and (@status is :unsupported) == not @lost.is_empty()
}

pub spec fn has_any(verdicts: [Verdict], voided: [Signature], discipline: Code) -> Bool {
  any verdict in verdicts { verdict.signature.discipline == discipline }
    or any signature in voided { signature.discipline == discipline }
}

pub spec fn has_valid(verdicts: [Verdict], discipline: Code) -> Bool {
  any verdict in verdicts {
    verdict.is_valid and verdict.signature.discipline == discipline
  }
}

// No report cites itself, or one that comes later.
pub spec fn has_cited_first(assessments: [Assessment]) -> Bool {
  every at, citing in assessments {
    every later in at..assessments.size { not citing.report.cites.has(assessments[later].number) }
  }
}

// No report comes twice, and none has lost the same discipline twice.
pub spec fn has_no_repeats(assessments: [Assessment]) -> Bool {
  assessments.all_distinct(assessment => assessment.number)
    and every assessment in assessments { assessment.lost.all_distinct(discipline => discipline) }
}

// `authorities` has to include every signer.
pub fn assess(
  number: ReportNumber,
  take report: Report,
  signatures: [Signature],
  voided: [Signature],
  authorities: Authorities,
) -> Assessment {
  claim result.number == number and result.report == old report and result.voided == voided
  claim result.verdicts.size == signatures.size
  claim every i, verdict in result.verdicts {
    verdict.signature == signatures[i]
      and verdict.is_valid == counts(signatures[i], result.report, authorities)
  }

  claim result.follows_from_verdicts()

  verdicts = signatures.map(signature => {
    scope = report.scope(signature.discipline)
    is_valid = not report.authors.has(signature.signer)
      and authorities.is_authorized(signature.signer, scope, signature.signed_at)
    Verdict { signature, is_valid }
  })

  lost = report.disciplines.filter(discipline => {
    is_signed(signatures, voided, discipline) and not is_approved(verdicts, discipline)
  })

  unsigned = report.disciplines.filter(discipline => not is_signed(signatures, voided, discipline))
  status: Status = if not lost.is_empty() {
    :unsupported
  } else if unsigned.is_empty() {
    :supported
  } else {
    :awaiting_signatures
  }

  proof filter_same(
    report.disciplines,
    it => not is_signed(signatures, voided, it),
    it => not has_any(verdicts, voided, it),
  )
  Assessment { number, report, verdicts, voided, status, lost, unsigned }
}

fn is_signed(signatures: [Signature], voided: [Signature], discipline: Str) -> Bool {
  signatures.any(signature => signature.discipline == discipline)
    or voided.any(signature => signature.discipline == discipline)
}

fn is_approved(verdicts: [Verdict], discipline: Str) -> Bool {
  verdicts.any(verdict => verdict.is_valid and verdict.signature.discipline == discipline)
}

// Its signer isn't an author, and had authority for its discipline and the report's part family
// when they signed.
spec fn counts(signature: Signature, report: Report, authorities: Authorities) -> Bool {
  scope = Scope { discipline: signature.discipline, part_family: report.part_family }
  not report.authors.has(signature.signer)
    and authorities.history(signature.signer) is some(history)
    and authority.has_standing_grant(history, scope, signature.signed_at)
}
