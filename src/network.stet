// A simulated network and clock. It delays, reorders and loses messages, as its seed decides.
import random
import ./history { ClientId }
import ./messages { Envelope, SignedOrder }
import ./statement { Statement }

// A single timeout can take 34 bits, so the clock and the sums of waits need more than an Int.
pub type Milliseconds = i128 where it >= 0
pub type MaxDelay = u32 where it >= 1, "must be at least 1"
pub type Percent = Int where 0 <= it <= 100

pub type Event = delivery(Envelope) | timeout(client: ClientId, request_count: Size)

pub spec fn Event.carries(self, statement: Statement) -> Bool {
  self is :delivery(envelope) and statement.is_in_envelope(envelope)
}

// `sequence` breaks ties, so that a seed always gives the same run.
type Scheduled { at: Milliseconds, sequence: Size, event: Event }

fn is_earlier(a: Scheduled, b: Scheduled) -> Bool { (a.at, a.sequence) < (b.at, b.sequence) }

pub type Network {
  max_delay: MaxDelay,
  loss: Percent,
  rng: random.Rng,
  pub readonly now: Milliseconds = 0,
  pub readonly sent: Size = 0,
  scheduled_count: Size = 0,
  queue: Heap<Scheduled> = Heap(),
}

pub fn Network.new(max_delay: MaxDelay, loss: Percent, rng: random.Rng) -> Network {
  Network { max_delay, loss, rng }
}

pub spec fn Network.holds(self, statement: Statement) -> Bool {
  any scheduled in @queue.items() { scheduled.event.carries(statement) }
}

pub spec fn Network.has_order(self, order: SignedOrder) -> Bool {
  any scheduled in @queue.items() {
    scheduled.event is :delivery(:to_replica(_, :order(sent))) and sent == order
  }
}

pub fn Network.send(edit self, take envelope: Envelope) {
  claim every statement: Statement {
    if @holds(statement) {
      (old self).holds(statement) or statement.is_in_envelope(envelope)
    }
  }

  @sent += 1
  if @rng.below(100) < @loss { return }
  @schedule(@rng.between(1, @max_delay), :delivery(envelope))
}

pub fn Network.schedule(edit self, delay: Milliseconds, take event: Event) {
  claim every statement: Statement {
    if @holds(statement) { (old self).holds(statement) or event.carries(statement) }
  }

  @queue.push(Scheduled { at: @now + delay, sequence: @scheduled_count, event }, is_earlier)
  @scheduled_count += 1
}

// Moves the clock to the next event, and returns it.
pub fn Network.next(edit self) -> Event? {
  // It delivers only what it was given.
  claim every statement: Statement {
    if @holds(statement) or (result is some(event) and event.carries(statement)) {
      (old self).holds(statement)
    }
  }

  scheduled = try @queue.pop(is_earlier)
  @now = scheduled.at
  scheduled.event
}
