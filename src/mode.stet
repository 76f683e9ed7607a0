// The two protocols: execute an order at once, or only when the replicas have confirmed it.

// A request, its order and a reply make three hops. Endorsements and acknowledgments add two.
// The suffix ends a run's name.
pub table Mode | hops: Int | suffix: LogLine {
  speculate    | 3         | ""
  confirm      | 5         | ", confirm first"
}
