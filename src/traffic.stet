// Made-up writes that keep arriving in the background of a scenario.
import random
import ./catalog { Product, Write }

pub type ProductCount = u32 where it >= 1

// `writes` writes to a range of `products` products, spread evenly over `duration`.
pub data Traffic { writes: u32, products: ProductCount, duration: Duration }

const colors: List<Text> = ["Black", "Blue", "Green", "Red", "White", "Yellow"]
const goods: List<Text> = ["bench", "blanket", "kettle", "lamp", "mug", "rake", "rug", "teapot"]

fn sku_of(number: Int) -> Text { "sku-{number.zero_pad(4)}" }

fn name_of(number: Int) -> Text {
  "{colors[number % colors.size]} {goods[number / colors.size % goods.size]}"
}

// No write of this traffic is larger.
pub fn Traffic.max_write_bytes(self) -> Int {
  names = List.filled_by(colors.size * goods.size, name_of)
  name = names.max_by(each_name => each_name.size) else panic("there are names")
  Write.put(sku_of(@products), Product { name, cents: 0, stock: 0 }).bytes()
}

pub type Stream { traffic: Traffic, start: Duration, rng: random.Rng, made: Int = 0 }

pub fn Stream.new(traffic: Traffic, start: Duration, rng: random.Rng) -> Stream {
  Stream { traffic, start, rng }
}

// When the next write arrives, or none if they all have.
pub fn Stream.next_due(self) -> Duration? {
  if @made >= @traffic.writes { return none }
  @start + Duration.from_ms(Int(i128(@traffic.duration.ms()) * @made / @traffic.writes))
}

pub fn Stream.next_write(edit self) -> Write {
  @made += 1
  number = @rng.between(1, @traffic.products)
  sku = sku_of(number)
  match @rng.below(10) {
    0 => :remove(sku)
    1..=3 => :adjust(sku, i32(@rng.between(-20, 20)))
    else => {
      cents = u32(@rng.between(99, 9999))
      :put(sku, Product { name: name_of(number), cents, stock: u32(@rng.below(200)) })
    }
  }
}

test "writes are evenly spaced, and within their limit" (products: ProductCount, seed: Int) {
  traffic = Traffic { writes: 3, products, duration: 1s }
  var stream = Stream(traffic, 5s, random.new(seed)), times = List<Duration>()
  while stream.next_due() is some(due) {
    times.push(due)
    expect stream.next_write().bytes() <= traffic.max_write_bytes()
  }

  expect times == [5s, 5333ms, 5666ms]
}
