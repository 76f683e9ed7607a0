# speculate

A simulator of speculative replication among four replicas, one of which may lie.
