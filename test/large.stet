// Packs large inputs, each shaped so that a slip in one part would take quadratic time.
import framefill { Format, Item, pack }
import random

const count = 1_000_000
const packet = Format { capacity: 1200, header_size: 16, alignment: 4, min_fragment: 32 }

fn messages(streams: Int) -> List<Item> {
  var rng = random.new(1)
  List.filled_by(count, _ => {
    size = rng.below(if rng.below(10) == 0 { 5000 } else { 400 })
    Item {
      size,
      stream: rng.below(streams),
      splits: match rng.below(4) {
        0 => if size <= 1000 { :nowhere } else { :anywhere }
        1 => :anywhere
        2 => :multiples_of(8)
        else => :at(List.filled_by(size / 100, at => 100 * at + rng.below(100)))
      },
    }
  })
}

fn run(name: Str, format: Format, items: [Item]) {
  start = Clock.monotonic()
  plan = pack(format, items)
  elapsed = Clock.monotonic() - start

  if plan.usage.payload != items.sum(item => item.size) { panic("{name}: bytes were lost") }
  unused = 100.0 * F64(plan.usage.unused) / F64(plan.frames.size * format.capacity)
  Console.print(
    "{name}: {plan.frames.size} frames, {unused.to_fixed(2)}% unused, {elapsed.ms()} ms"
  )
}

fn main() {
  run("one stream", packet, messages(1))
  run("16 streams", packet, messages(16))
  run("a million streams", packet, messages(count))
  run("no stream fits any gap", packet, List.filled_by(count, stream => Item { size: 700, stream }))
  run("one enormous item", packet, [Item { size: 1 << 30, splits: :anywhere }])

  every_byte = [Item { size: 5 * count, splits: :at(List.filled_by(5 * count, at => at)) }]
  run("many points, small frames", packet, every_byte)
  run("many points, large frames", Format { capacity: count, header_size: 16 }, every_byte)
  run("one enormous frame", Format { capacity: 1 << 40, header_size: 16 }, messages(16))

  var marked = messages(count)
  for index, edit item in marked { item.is_urgent = index % 2 == 1 }
  run("half are urgent", packet, marked)
  run("no urgent item fits any gap", packet, List.filled_by(count, stream => Item {
    size: 700,
    stream,
    is_urgent: true,
  }))
}
