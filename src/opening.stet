// Chooses the history that a new view opens with, from three replicas' reports. Every replica works
// this out for itself, so a new primary has no say beyond which reports it shows.
import ./history { History, extends, shared_size }
import ./messages { Report, SignedReport, View }
import ./quorum { has_signers, quorum_size }

// A history that some request may have completed on. That takes a certificate, or else all four
// replicas, of which at least two honest ones are among any three reports.
data Evidence { view: View, is_certificate: Bool, history: History }

// A later view comes first, whatever the kind of evidence. Putting certificates first regardless of
// view would let a stale one undo a fast completion.
fn Evidence.rank(self) -> (Int, Bool) { (-@view, not @is_certificate) }

fn agreement(a: Report, b: Report) -> Evidence {
  Evidence {
    // One of the two may be lying about its view, so only the earlier can be believed.
    view: min(a.history_view, b.history_view),
    is_certificate: false,
    history: a.history[..shared_size(a.history, b.history)],
  }
}

fn certified(report: Report) -> Evidence? {
  certificate = try report.certificate
  Evidence {
    view: certificate.reply.view,
    is_certificate: true,
    history: certificate.reply.history,
  }
}

fn evidence_in(a: Report, b: Report, c: Report) -> List<Evidence> {
  var evidence: List<Evidence> = [agreement(a, b), agreement(a, c), agreement(b, c)]
  if certified(a) is some(item) { evidence.push(item) }
  if certified(b) is some(item) { evidence.push(item) }
  if certified(c) is some(item) { evidence.push(item) }
  evidence
}

// Weaker evidence can add to the history that stronger evidence gives, but can't change it.
fn weigh(evidence: [Evidence]) -> History {
  var history = History()
  for item in evidence.sorted_by(item => item.rank()) {
    if extends(item.history, history) { history = item.history }
  }

  history
}

pub type Opening { pub readonly view: View, pub readonly history: History }

// Returns none unless these are three replicas' valid reports for this view.
pub fn Opening.of(view: View, reports: [SignedReport]) -> Opening? {
  if not has_signers(reports, quorum_size) { return none }
  if not reports.all(report => report.content.view == view and report.content.is_valid()) {
    return none
  }

  evidence = evidence_in(reports[0].content, reports[1].content, reports[2].content)
  Opening { view, history: weigh(evidence) }
}
