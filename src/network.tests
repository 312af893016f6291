// Sends 1,000 numbered probes at time 0, and returns the number and delay of each one that arrives.
fn arrivals(seed: Int, loss: LossPercent, repeats: Percent) -> List<(Int, Duration)> {
  var network = Network(seed, Delay { shortest: 5ms, longest: 9ms })
  network.set_loss(loss)
  network.set_repeats(repeats)
  for number in 0..1000 {
    network.send(:request(Request { to: 2, sent_at: 0s, confirmed: number, payload: :probe }), 0s)
  }

  var arrived = List<(Int, Duration)>()
  while network.next_due() is some(due) {
    expect network.take_arrived(due - 1us) is none
    some(:request(request)) = network.take_arrived(due) else panic("a probe is due")
    arrived.push((request.confirmed, due))
  }

  expect arrived.size == network.sent_count - network.lost_count + network.repeated_count
  arrived
}

test "with no faults, every message arrives once and on time, though not in order" {
  arrived = arrivals(1, 0, 0)
  numbers = arrived.map(arrival => arrival.0)
  expect not numbers.is_sorted() and numbers.sorted() == List.filled_by(1000, number => number)
  expect arrived.all(arrival => 5ms <= arrival.1 <= 9ms)
}

test "messages are lost and repeated at the given rates, as the seed decides" {
  expect 650 <= arrivals(1, 30, 0).size <= 750
  expect arrivals(1, 0, 100).size == 2000
  expect arrivals(1, 30, 30) == arrivals(1, 30, 30) and arrivals(1, 30, 30) != arrivals(2, 30, 30)
}
