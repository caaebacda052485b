// A workstation and a plugin, written years apart, set up a session in both directions.

import paramblock { Layout, Message, Schema, field }

// The first release of the plugin interface.
const setup_v1 = Layout(1, "setup", [field("sample_rate", u32(48_000))])
const status_v1 = Layout(2, "status", [field("latency", u32(0))])
const sample_rate = setup_v1.field<u32>("sample_rate")
const latency = status_v1.field<u32>("latency")

// The second release adds a field to each record, and an extension.
const setup_v2 = setup_v1.followed_by([field("gain", F32(1.0))])
const status_v2 = status_v1.followed_by([field("tail_seconds", F64(0.0))])
const sidechain = Layout(3, "sidechain", [field("bus", u8(0))])
const gain = setup_v2.field<F32>("gain")
const tail_seconds = status_v2.field<F64>("tail_seconds")
const bus = sidechain.field<u8>("bus")

const old_plugin = Schema(setup_v1)
const new_plugin = Schema(setup_v2, [sidechain])
const old_host = Schema(status_v1)
const new_host = Schema(status_v2)

fn send(plugin: Schema, request: [u8]) {
  block = plugin.read(request) catch refusal {
    Console.print("  refused: {refusal}")
    return
  }

  setup = block.root()
  Console.print("  running at {setup.get(sample_rate)} Hz with gain {setup.get(gain)}")
}

fn send_reduced(plugin: Schema, request: Message) {
  match request.reduce_for(plugin.blank()) {
    :complete(bytes) => send(plugin, bytes)
    :lossy(bytes, losses) => {
      for loss in losses { Console.print("  going without {loss}") }
      send(plugin, bytes)
    }
    :impossible(losses) => for loss in losses { Console.print("  can't send {loss}") }
  }
}

fn ask_status(host: Schema, answer: Message) {
  var space = host.blank()
  fit = answer.reply_into(edit space) catch refusal {
    // The host has to be told, and mustn't read the space, which looks like an answer of defaults.
    Console.print("  refused reply: {refusal}")
    return
  }

  status = host.read(space).root()
  tail = if status.has(tail_seconds) { "{status.get(tail_seconds)} s" } else { "unknown" }
  Console.print("  {fit.name} reply: latency {status.get(latency)}, tail {tail}")
}

fn main() {
  Console.print("An old host starts a new plugin:")
  var old_request = Message(setup_v1)
  old_request.set(sample_rate, 44_100)
  send(new_plugin, old_request.bytes())

  Console.print("A new host asks an old plugin for silence and a sidechain:")
  var request = Message(setup_v2)
  request.set(sample_rate, 96_000)
  request.set(gain, 0.0)
  request.add(sidechain, :optional)
  request.set(bus, 2)
  send(old_plugin, request.bytes())

  Console.print("It reduces the request, and tries again:")
  send_reduced(old_plugin, request)

  Console.print("A new plugin reports to an old host, and then to a new one:")
  var answer = Message(status_v2)
  answer.set(latency, 64)
  answer.set(tail_seconds, 2.5)
  ask_status(old_host, answer)
  ask_status(new_host, answer)
}
