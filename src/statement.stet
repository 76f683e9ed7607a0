// The signed messages that count as evidence, and all the places in a message where one can be.
// Claims use these to say that no node makes one up. None of this runs.
import ./completion { Completion }
import ./messages {
  Envelope, KeptCertificate, Outbox, SignedAcknowledgment, SignedEndorsement, SignedReply,
  SignedReport, ToClient, ToReplica,
}

pub spec type Statement =
  | reply(SignedReply)
  | endorsement(SignedEndorsement)
  | acknowledgment(SignedAcknowledgment)
  | report(SignedReport)

pub spec fn Statement.signer(self) -> Int {
  match self {
    :reply(signed) => signed.signer
    :endorsement(signed) => signed.signer
    :acknowledgment(signed) => signed.signer
    :report(signed) => signed.signer
  }
}

pub spec fn Statement.is_in_replies(self, replies: [SignedReply]) -> Bool {
  self is :reply(signed) and replies.has(signed)
}

pub spec fn Statement.is_in_endorsements(self, endorsements: [SignedEndorsement]) -> Bool {
  self is :endorsement(signed) and endorsements.has(signed)
}

pub spec fn Statement.is_in_acknowledgments(self, promises: [SignedAcknowledgment]) -> Bool {
  self is :acknowledgment(signed) and promises.has(signed)
}

pub spec fn Statement.is_in_certificate(self, certificate: KeptCertificate?) -> Bool {
  certificate is some(kept) and match kept {
    :replies(replied) => @is_in_replies(replied.replies)
    :endorsements(_, endorsements) => @is_in_endorsements(endorsements)
  }
}

pub spec fn Statement.is_in_report(self, report: SignedReport) -> Bool {
  (self is :report(signed) and signed == report) or @is_in_certificate(report.content.certificate)
}

pub spec fn Statement.is_in_reports(self, reports: [SignedReport]) -> Bool {
  any report in reports { @is_in_report(report) }
}

pub spec fn Statement.is_in_message(self, message: ToReplica) -> Bool {
  match message {
    :order(order) => @is_in_reports(order.content.basis.value)
    :certificate(certificate) => @is_in_replies(certificate.replies)
    :endorsement(endorsement, shown) => (self is :endorsement(signed) and signed == endorsement)
      or (shown is some(order) and @is_in_reports(order.content.basis.value))
    :acknowledgment(promise) => self is :acknowledgment(signed) and signed == promise
    :report(report) => @is_in_report(report)
    :request(_) | :retry(_) | :complaints(_) => false
  }
}

pub spec fn Statement.is_in_response(self, response: ToClient) -> Bool {
  match response {
    :reply(reply) => self is :reply(signed) and signed == reply
    :acknowledgment(promise) => self is :acknowledgment(signed) and signed == promise
  }
}

pub spec fn Statement.is_in_envelope(self, envelope: Envelope) -> Bool {
  match envelope {
    :to_replica(_, message) => @is_in_message(message)
    :to_client(_, response) => @is_in_response(response)
  }
}

pub spec fn Statement.is_in_outbox(self, outbox: Outbox) -> Bool {
  any envelope in outbox.envelopes { @is_in_envelope(envelope) }
}

pub spec fn Statement.is_in_completion(self, completion: Completion) -> Bool {
  match completion.grounds {
    :four_replies(replies) | :two_replies(replies) => @is_in_replies(replies)
    :certificate(certificate, promises) =>
      @is_in_replies(certificate.replies) or @is_in_acknowledgments(promises)
  }
}
