// Times each call on a typical block, and then on the largest blocks that the format allows.

import paramblock { Layout, Message, Schema, field, header_size }
import extra/timing

const setup_v1 = Layout(1, "setup", [field("rate", u32(48_000)), field("frames", u32(512))])
const setup_v2 = setup_v1.followed_by([field("gain", F32(1.0)), field("name", [u8(0); 32])])
const transport = Layout(2, "transport", [field("tempo", F64(120.0)), field("position", 0)])
const sidechain = Layout(3, "sidechain", [field("bus", u8(0))])
const surround = Layout(4, "surround", [field("speakers", u32(2))])
const rate = setup_v1.field<u32>("rate")
const frames = setup_v1.field<u32>("frames")
const tempo = transport.field<F64>("tempo")

const old_side = Schema(setup_v1, [transport, sidechain])

fn typical_message(frame_count: u32) -> Message {
  var message = Message(setup_v2)
  message.set(frames, frame_count)
  message.add(transport, :required)
  message.set(tempo, 98.5)
  message.add(sidechain, :optional)
  message.add(surround, :optional)
  message
}

fn read_three_fields(bytes: [u8]) -> (u32, u32, F64?) {
  block = old_side.read(bytes)
  (block.root().get(rate), block.root().get(frames), block.extension(transport)?.get(tempo))
}

fn time_typical_calls() {
  messages = [u32(64), 128, 256].map(frame_count => typical_message(frame_count))
  blocks = timing.inputs(messages.map(message => copy message.bytes()))
  senders = timing.inputs(messages)
  counts = timing.inputs([u32(64), 128, 256])
  blank = old_side.blank()
  var space = copy blank

  report = timing.run((edit bench) => {
    bench.time("read and get three fields", blocks, bytes => read_three_fields(bytes))
    bench.time("blank the space and reply", senders, message => {
      space.copy_from(blank)
      message.reply_into(edit space)
    })

    bench.time("reduce", senders, message => message.reduce_for(blank))
    bench.time("build", counts, count => copy typical_message(count).bytes())
  })

  Console.print(report.text())
}

// Makes a root record and as many unknown extensions of `record_size` as fit in `size` bytes.
fn long_block(size: Size, record_size: u32) -> List<u8> {
  var bytes = List.filled(size, u8(0))
  for at in 0..=size - record_size by record_size {
    bytes.store_le32(at, record_size)
    bytes.store_le32(at + 4, if at == 0 { 1 } else { 9 })
    if at + 2 * Int(record_size) <= size { bytes.store_le32(at + 8, u32(at + record_size)) }
  }

  bytes
}

fn time_once(name: Str, f: fn() -> Text fails paramblock.Refusal) {
  start = Clock.now()
  outcome = f()
  Console.print("  {name}: {Clock.now() - start} ({outcome})")
}

fn time_largest(title: Str, record_size: u32) {
  Console.print(title)
  var bytes = long_block(1 << 32, record_size)
  answer = Message(setup_v2)
  time_once("read", () => "{read_three_fields(bytes).0} Hz")
  time_once("reduce", () => "{answer.reduce_for(bytes) is :complete(_)}")
  time_once("reply", () => "{answer.reply_into(edit bytes)}")
}

fn main() {
  time_typical_calls()
  time_largest("One record of 4 GiB", u32.max_value())
  time_largest("4 GiB of empty extensions", header_size)
}
