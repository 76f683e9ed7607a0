// Chooses the history that a new view opens with, from three replicas' reports. Every replica works
// this out for itself, so a new primary has no say beyond which reports it shows.
import ./history { History, Request, agree, common_size, extends, is_common_beginning }
import ./messages { Report, SignedReport, View }
import ./quorum { has_signers, quorum_size }

// A history that some request may have completed on. That takes a certificate, or else all four
// replicas, of which at least two honest ones are among any three reports.
pub data Evidence { view: View, is_certificate: Bool, history: History }

// A later view comes first, whatever the kind of evidence. Putting certificates first regardless of
// view would let a stale one undo a fast completion.
fn Evidence.rank(self) -> (Int, Bool) { (-@view, not @is_certificate) }

// Evidence from a later view outranks evidence from an earlier one. In one view, a certificate is
// the stronger kind.
pub spec fn is_as_strong(a: Evidence, b: Evidence) -> Bool {
  a.view > b.view or (a.view == b.view and (a.is_certificate or not b.is_certificate))
}

pub spec fn is_agreement_of(a: Report, b: Report, item: Evidence) -> Bool {
  not item.is_certificate
    and item.view == min(a.history_view, b.history_view)
    and is_common_beginning(a.history.requests(), b.history.requests(), item.history)
}

pub spec fn is_certificate_of(report: Report, item: Evidence) -> Bool {
  item.is_certificate
    and report.certificate is some(kept)
    and item.view == kept.view()
    and item.history == kept.history()
}

// True if the list has what each two of the reports agree on, then their certificates, and no more.
pub spec fn is_evidence_in(a: Report, b: Report, c: Report, evidence: [Evidence]) -> Bool {
  evidence.size >= 3
    and is_agreement_of(a, b, evidence[0])
    and is_agreement_of(a, c, evidence[1])
    and is_agreement_of(b, c, evidence[2])
    and (every report in [a, b, c] {
      report.certificate is none or any item in evidence { is_certificate_of(report, item) }
    })
    and (every i in 3..evidence.size {
      is_certificate_of(a, evidence[i])
        or is_certificate_of(b, evidence[i])
        or is_certificate_of(c, evidence[i])
    })
}

// True if the history keeps this evidence, or else keeps conflicting evidence that's as strong.
pub spec fn respects(history: [Request], item: Evidence, evidence: [Evidence]) -> Bool {
  item.history.is_prefix_of(history) or any rival in evidence {
    is_as_strong(rival, item)
      and not agree(rival.history, item.history)
      and rival.history.is_prefix_of(history)
  }
}

fn agreement(a: Report, b: Report) -> Evidence {
  claim is_agreement_of(a, b, result)

  history = a.history.list()
  Evidence {
    // One of the two may be lying about its view, so only the earlier can be believed.
    view: min(a.history_view, b.history_view),
    is_certificate: false,
    history: history[..common_size(history, b.history.list())],
  }
}

fn certified(report: Report) -> Evidence? {
  certificate = try report.certificate
  Evidence {
    view: certificate.view(),
    is_certificate: true,
    history: certificate.shared_history().list(),
  }
}

fn evidence_in(a: Report, b: Report, c: Report) -> List<Evidence> {
  claim is_evidence_in(a, b, c, result)

  var evidence: List<Evidence> = [agreement(a, b), agreement(a, c), agreement(b, c)]
  if certified(a) is some(item) { evidence.push(item) }
  if certified(b) is some(item) { evidence.push(item) }
  if certified(c) is some(item) { evidence.push(item) }
  evidence
}

// Weaker evidence can add to the history that stronger evidence gives, but can't change it.
fn weigh(evidence: [Evidence]) -> History {
  claim every item in evidence { respects(result, item, evidence) }

  var history = History()
  ranked = evidence.sorted_by(item => item.rank())
  for at, item in ranked {
    invariant history.is_empty() or any i in 0..at { ranked[i].history == history }
    invariant every i in 0..at { respects(history, ranked[i], evidence) }

    if extends(item.history, history) { history = item.history }
  }

  history
}

pub type Opening {
  pub readonly view: View,
  pub readonly history: History,
  pub readonly reports: ProofOnly<List<SignedReport>>,
  pub readonly evidence: ProofOnly<List<Evidence>>,
}
  claim are_reports_for(@view, @reports)
  claim @reports.size == 3
    and is_evidence_in(@reports[0].content, @reports[1].content, @reports[2].content, @evidence)
  // A view opens with all the evidence, except what conflicts with evidence that's as strong.
  claim every item in @evidence { respects(@history, item, @evidence) }

pub spec fn are_reports_for(view: View, reports: [SignedReport]) -> Bool {
  reports.size == 3
    and has_signers(reports, 3)
    and every report in reports { report.content.view == view and report.content.is_valid() }
}

// Returns none unless these are three replicas' valid reports for this view.
pub fn Opening.of(view: View, reports: [SignedReport]) -> Opening? {
  claim (result is not none) == are_reports_for(view, reports)
  claim if result is some(opening) { opening.view == view and opening.reports == reports }

  if not has_signers(reports, quorum_size) { return none }
  if not reports.all(report => report.content.view == view and report.content.is_valid()) {
    return none
  }

  evidence = evidence_in(reports[0].content, reports[1].content, reports[2].content)
  Opening {
    view,
    history: weigh(evidence),
    reports: proof_only(reports),
    evidence: proof_only(evidence),
  }
}
