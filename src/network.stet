// A simulated network, which delays, reorders, loses and repeats messages as its seed decides.
import random
import ./catalog { Write }
import ./messages { Request, Status, index_of }
import ./replica { Replica }

pub type Message = request(Request) | status(Status)

pub type Percent = Int where 0 <= it <= 100

// If every message were lost, a run would never end.
pub type LossPercent = Int where 0 <= it <= 99

pub data Delay { shortest: Duration, longest: Duration } where 1ms <= shortest <= longest

// A repeated message may take this many times the usual delay, so that it arrives well out of date.
const repeat_lateness = 20

type Flight { due: Duration, message: Message }

pub type Network {
  rng: random.Rng,
  delay: Delay,
  loss: LossPercent = 0,
  repeats: Percent = 0,
  flights: List<Flight> = [],
  pub readonly sent_count: Int = 0,
  pub readonly lost_count: Int = 0,
  pub readonly repeated_count: Int = 0,
}

pub spec fn Message.matches(self, history: [Write]) -> Bool {
  if self is :request(request) { request.payload.matches(history) } else { true }
}

pub spec fn Network.matches(self, history: [Write]) -> Bool {
  every flight in @flights { flight.message.matches(history) }
}

// True if a request vouches for nothing past `confirmed`, and a status claims no more than its
// follower has.
pub spec fn Message.is_within(self, confirmed: Int, replicas: [Replica]) -> Bool {
  match self {
    :request(request) => request.reach() <= confirmed
    :status(status) => {
      replicas.get(index_of(status.node)) is some(replica) and status.is_true_of(replica.disk)
    }
  }
}

pub spec fn Network.is_within(self, confirmed: Int, replicas: [Replica]) -> Bool {
  every flight in @flights { flight.message.is_within(confirmed, replicas) }
}

pub fn Network.new(seed: Int, delay: Delay) -> Network { Network { rng: random.new(seed), delay } }

pub fn Network.set_loss(edit self, loss: LossPercent) { @loss = loss }
pub fn Network.set_repeats(edit self, repeats: Percent) { @repeats = repeats }

pub fn Network.send(edit self, message: Message, now: Duration) {
  claim every history: List<Write> {
    if (old self).matches(history) and message.matches(history) { @matches(history) }
  }

  @sent_count += 1
  if @rng.below(100) < @loss {
    @lost_count += 1
    return
  }

  @launch(message, now, @delay.longest)
  if @rng.below(100) < @repeats {
    @repeated_count += 1
    @launch(message, now, @delay.longest * repeat_lateness)
  }
}

fn Network.launch(edit self, message: Message, now: Duration, longest: Duration) {
  delay = Duration.from_ms(@rng.between(@delay.shortest.ms(), longest.ms()))
  @flights.push(Flight { due: now + delay, message })
}

pub fn Network.next_due(self) -> Duration? { @flights.min_by(flight => flight.due)?.due }

// Removes and returns the earliest message, if it has arrived by `now`.
pub fn Network.take_arrived(edit self, now: Duration) -> Message? {
  claim every history: List<Write> {
    if (old self).matches(history) { @matches(history) }
  }

  claim every history: List<Write> {
    if (old self).matches(history) and result is some(message) { message.matches(history) }
  }

  index = try @flights.find_min_by(flight => flight.due)
  if @flights[index].due > now { return none }
  @flights.remove(index).message
}
