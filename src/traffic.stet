// Made-up writes that keep arriving in the background of a scenario.
import random
import sorted
import ./catalog { Product, Write }

pub type ProductCount = u32 where it >= 1

// `writes` writes to a range of `products` products, spread evenly over `duration`.
pub data Traffic { writes: u32, products: ProductCount, duration: Duration }

const colors: List<Text> = ["Black", "Blue", "Green", "Red", "White", "Yellow"]
const goods: List<Text> = ["bench", "blanket", "kettle", "lamp", "mug", "rake", "rug", "teapot"]

const names = List.filled_by(colors.size * goods.size, index => {
  "{colors[index % colors.size]} {goods[index / colors.size]}"
})

fn sku_of(number: Int) -> Text { "sku-{number.zero_pad(4)}" }
fn name_of(number: Int) -> Str { names[number % names.size] }

// The size of the largest `put` of one of this traffic's products. Its other writes are smaller.
pub fn Traffic.max_write_bytes(self) -> Int {
  // The names come round again, and an earlier SKU is never longer. So only the last round matters,
  // and going back through it, only a name that's longer than any so far.
  var largest = 0, longest_name = 0
  for number in reverse max(@products - names.size, 0) + 1..=@products {
    name = name_of(number)
    if name.size <= longest_name { continue }
    longest_name = name.size
    largest = max(largest, Write.put(sku_of(number), Product { name, cents: 0, stock: 0 }).bytes())
  }

  largest
}

type Stream { traffic: Traffic, start: Duration, rng: random.Rng, made: Int = 0 }

fn Stream.new(traffic: Traffic, start: Duration, rng: random.Rng) -> Stream {
  Stream { traffic, start, rng }
}

// When the next write arrives, or none if they all have.
fn Stream.next_due(self) -> Duration? {
  if @made >= @traffic.writes { return none }
  @start + Duration.from_ms(Int(i128(@traffic.duration.ms()) * @made / @traffic.writes))
}

fn Stream.next_write(edit self) -> Write {
  @made += 1
  number = @rng.between(1, @traffic.products)
  sku = sku_of(number)
  match @rng.below(10) {
    0 => :remove(sku)
    1..=3 => :adjust(sku, i32(@rng.between(-20, 20)))
    else => {
      cents = u32(@rng.between(99, 9999))
      :put(sku, Product { name: name_of(number), cents, stock: u32(@rng.below(200)) })
    }
  }
}

// All the traffic that has writes to come.
pub type Schedule {
  seed: Int,
  started_count: Int = 0,

  // Each stream is under the time of its next write and its number, so ties go to the earliest
  // line.
  streams: sorted.SortedMap<(Duration, Int), Stream>,
}

pub fn Schedule.new(seed: Int) -> Schedule { Schedule { seed, streams: sorted.SortedMap.new() } }

pub fn Schedule.start(edit self, traffic: Traffic, now: Duration) {
  @started_count += 1
  @enqueue(@started_count, Stream(traffic, now, random.stream(@seed, @started_count)))
}

fn Schedule.enqueue(edit self, number: Int, take stream: Stream) {
  due = stream.next_due() else return
  _ = @streams.put((due, number), stream)
}

// When the next write arrives, or none if they all have.
pub fn Schedule.next_due(self) -> Duration? { @streams.first()?.key.0 }

// Makes the next write, if it has arrived by `now`.
pub fn Schedule.take_arrived(edit self, now: Duration) -> Write? {
  due = try @next_due()
  if due > now { return none }
  var first = @streams.pop_first() else panic("a write is due")
  write = first.value.next_write()
  @enqueue(first.key.1, take first.value)
  write
}

test "writes are evenly spaced, and within their limit" (products: ProductCount, seed: Int) {
  traffic = Traffic { writes: 3, products, duration: 1s }
  var stream = Stream(traffic, 5s, random.new(seed)), times = List<Duration>()
  while stream.next_due() is some(due) {
    times.push(due)
    expect stream.next_write().bytes() <= traffic.max_write_bytes()
  }

  expect times == [5s, 5333ms, 5666ms]
}

test "each product that's added raises the limit just to its own put, as SKUs get longer" {
  fewer_digits = each(0, 9_999, 99_999, 999_999, 9_999_999, 99_999_999, 999_999_999)
  var largest = 0
  for number in max(fewer_digits - 100, 0) + 1..=fewer_digits + 100 {
    product = Product { name: name_of(number), cents: 1, stock: 1 }
    largest = max(largest, Write.put(sku_of(number), product).bytes())
    traffic = Traffic { writes: 1, products: ProductCount(number), duration: 1s }
    if number > fewer_digits - 50 { expect traffic.max_write_bytes() == largest }
  }
}

// With short lines that all start at once, many writes are due at the same time.
type FewWrites = u32 where it <= 6

test "a schedule has every line's writes, in order of time and then of line" (
  counts: List<FewWrites>,
  seed: Int,
) {
  var schedule = Schedule(seed), expected = List<(Duration, Write)>()
  for index, writes in counts {
    traffic = Traffic { writes, products: 1000, duration: 4ms }
    schedule.start(traffic, 1s)
    var alone = Stream(traffic, 1s, random.stream(seed, index + 1))
    while alone.next_due() is some(due) { expected.push((due, alone.next_write())) }
  }

  for (due, write) in expected.sorted_by(timed => timed.0) {
    expect schedule.next_due() == due and schedule.take_arrived(due - 1ms) is none
    expect schedule.take_arrived(due) == write
  }

  expect schedule.next_due() is none
}
