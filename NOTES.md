# Notes

## Open questions about the spec
- **What does "never rolled back" cover?** A request completes at one place in one history, in one
  view. We take the rule to protect that: no replica that vouched for it undoes it, and every later
  view begins with it. A replica that wasn't among the three may have run the same request in
  another order, or in an older view. That work is undone and counted, and no client relied on it.
- **Which evidence wins inside one view?** The spec only ranks views. In one view, a certificate
  outranks two replicas' matching histories, since a request may have completed on that certificate.
- **Who may be faulty?** We assume one replica at most, and clients that follow the rules. Replicas
  take a client's repeated retries as the sign of a bad primary, so a client that retried without
  cause could have good primaries replaced. It couldn't undo a completed request.

## Rules that must always hold
1. A request that a client has completed is never rolled back.
2. A client completes only on four matching replies, or on three acknowledgments of a certificate
   of three. Replies match only when both their results and their entire histories match.
3. During a leader change, evidence from a later view outranks evidence from an earlier one.
4. No two clients are told conflicting stories: all completed requests lie on one history, and each
   result is what running that history gives.
5. Nobody can speak in another's name, and no vote counts twice, however often it's sent or ordered.
6. One bad replica can't stop the service: if messages get through, every request completes.
