// Sends messages in 32-byte packets, and puts them together again as a receiver would.
import framefill { Format, Frame, Item, Splits }

// A header is the stream, 1 if the piece ends its message or else 0, and the payload's size.
const format = Format { capacity: 32, header_size: 3, alignment: 4, min_fragment: 4 }

data Message { stream: u8, text: Text, splits: Splits }

fn split_between_words(stream: u8, text: Str) -> Message {
  var points = List<Size>()
  for at, byte in text.bytes {
    if byte == ' ' { points.push(at + 1) }
  }

  Message { stream, text, splits: :at(points) }
}

// The packet starts as zeros, which serve as both its padding and its unused space.
fn write_packet(frame: Frame, messages: [Message]) -> List<u8> {
  var packet = List.filled(format.capacity, u8(0))
  for piece in frame.pieces {
    message = messages[piece.item]
    header = [message.stream, u8(Int(piece.end == message.text.size)), u8(piece.size())]
    bytes = concat([header, message.text.bytes[piece.start..piece.end]])
    packet[piece.offset..piece.offset + bytes.size].copy_from(bytes)
  }

  packet
}

// Streams stay in order, so a receiver needs just one buffer for each. No stream is numbered 0.
fn read_packet(packet: [u8], edit buffers: Map<u8, List<u8>>) {
  var at = 0
  while at + format.header_size <= packet.size and packet[at] != 0 {
    (stream, is_last, size) = (packet[at], packet[at + 1] == 1, Int(packet[at + 2]))
    payload = packet[at + format.header_size..][..size]
    Console.print("  stream {stream}: \"{payload.utf8_lossy()}\"")

    edit buffer = buffers.get_or_insert(stream, [])
    buffer.extend(payload)
    if is_last {
      Console.print("    received \"{buffer.utf8_lossy()}\"")
      buffer.clear()
    }

    at = (at + format.header_size + size).round_up(format.alignment)
  }
}

fn main() {
  messages = [
    split_between_words(1, "The tide turns at four, so bring the boats in"),
    Message { stream: 1, text: "Wind is from the west", splits: :nowhere },
    Message { stream: 2, text: "ping", splits: :nowhere },
    Message { stream: 3, text: "0123456789abcdef0123456789abcdef", splits: :multiples_of(4) },
  ]

  items = messages.map(message => {
    Item { size: message.text.size, stream: message.stream, splits: message.splits }
  })

  plan = framefill.pack(format, items)

  var buffers = Map<u8, List<u8>>()
  for number, frame in plan.frames {
    Console.print("packet {number}")
    read_packet(write_packet(frame, messages), edit buffers)
  }

  usage = plan.usage
  Console.print("{usage.payload} payload, {usage.overhead()} overhead, {usage.unused} unused")
}
