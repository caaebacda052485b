// Cutting a request down to what an older receiver understands.

import paramblock { Layout, Loss, Message, Schema }
import ./blocks { raw }
import ./studio { setup_v1, setup_v2, setup_v3, setup_v4, sample_rate, gain, frames, position }
import ./studio { sidechain_v1, sidechain_v2, bus, label, output_v1, output_v2, channels, order }
import ./studio { surround, old_side, new_side, old_wrapper, new_plugin, new_request, old_request }

fn texts(losses: [Loss]) -> List<Text> { losses.map(loss => "{loss}") }

fn busy_request() -> Message {
  var request = Message(setup_v4)
  request.set(sample_rate, 96_000)
  request.set(position, 480)
  request.add(surround, :optional)
  request.add(sidechain_v2, :required)
  request.set(bus, 3)
  request.set(label, [u8('k'); 8])
  request
}

test "a receiver that knows everything gets the request as it is" {
  request = busy_request()
  expect request.reduce_for(new_side.blank()) == :complete(copy request.bytes())
}

test "an older receiver accepts the reduced request, and the losses name the rest" {
  request = busy_request()
  expect old_side.read(request.bytes()) fails :unknown_tail(1)

  :lossy(bytes, losses) = request.reduce_for(old_side.blank()) else panic("not lossy")
  expect losses == [
    Loss { kind: 1, record: "setup", field: "position", need: :required },
    Loss { kind: 67, record: "surround", field: none, need: :optional },
    Loss { kind: 3, record: "sidechain", field: "label", need: :required },
  ]
  expect texts(losses).join(", ")
    == "setup.position, surround (optional extension), sidechain.label"

  block = old_side.read(bytes)
  expect block.root().get(sample_rate) == 96_000
  expect (try block.extension(sidechain_v1)).get(bus) == 3
}

test "cutting off fields that have their defaults loses nothing" {
  expect Message(setup_v4).reduce_for(old_side.blank()) == :complete(raw(1, [0, 0, 0, 0]))
}

test "a required extension is never dropped, and the other losses are still listed" {
  :impossible(losses) = busy_request().reduce_for(Schema(setup_v1).blank()) else panic("possible")
  expect texts(losses)
    == ["setup.position", "surround (optional extension)", "sidechain (required extension)"]
}

test "a field that only partly fits is lost whole" {
  var request = Message(setup_v4)
  request.set(gain, 0.5)
  :lossy(bytes, losses) = request.reduce_for(raw(1, List.filled(7, u8(0)))) else panic("not lossy")
  expect bytes == raw(1, [0, 0, 0, 0])
  expect texts(losses) == ["setup.gain"]
}

test "an extension with no fields is still a loss, and the lowest and highest kinds are like others" {
  ping = Layout(0, "ping", [])
  var message = Message(ping)
  message.add(Layout(4_294_967_295, "offline", []), :optional)
  expect message.bytes().size == 32

  side = Schema(ping)
  expect side.read(message.bytes()).skipped() == [4_294_967_295]
  :lossy(bytes, losses) = message.reduce_for(side.blank()) else panic("not lossy")
  expect bytes.size == 16 and texts(losses) == ["offline (optional extension)"]

  var space = side.blank()
  expect message.reply_into(edit space) == :trimmed
}

test "a description that's malformed, or of another call, is refused" {
  request = busy_request()
  expect request.reduce_for([]) fails :truncated(0)
  expect request.reduce_for(raw(3, [])) fails :wrong_root(3)
  expect request.reduce_for(raw(1, [], next: 16) + raw(1, [0])) fails :repeated(1)
  expect request.reduce_for(raw(1, [], next: 16) + raw(9, [], flags: 1)) fails :unknown_required(9)
}

// A wrapper reduces a request that it took over, for a plugin that's older than the host.

test "the plugin gets the unknown bytes that it knows, and the rest are losses" {
  plugin = Schema(setup_v2, [output_v1])
  reduction = old_wrapper.take_over(new_request().bytes()).reduce_for(plugin.blank())
  :lossy(bytes, losses) = reduction else panic("not lossy")
  expect texts(losses) == [
    "setup (unknown fields)",
    "record kind 3 (optional extension)",
    "record kind 5 (unknown fields)",
  ]
  expect losses == [
    Loss { kind: 1, record: "setup", field: none, need: :required, is_unknown_fields: true },
    Loss { kind: 3, record: "record kind 3", field: none, need: :optional },
    Loss {
      kind: 5,
      record: "record kind 5",
      field: none,
      need: :required,
      is_unknown_fields: true,
    },
  ]

  expect bytes.size == 41
  block = plugin.read(bytes)
  expect block.root().get(gain) == 0.5 and block.extension(output_v1)?.get(channels) == 4
}

test "cutting unknown bytes that are zeros loses nothing" {
  var request = new_request()
  request.set(frames, 512)
  request.set(order, 0)

  plugin = Schema(setup_v2, [sidechain_v1, output_v1])
  reduction = old_wrapper.take_over(request.bytes()).reduce_for(plugin.blank())
  :complete(bytes) = reduction else panic("not complete")
  expect bytes.size == 58
  expect plugin.read(bytes).extension(sidechain_v1)?.get(bus) == 2
}

test "a required extension of unknown kind is never dropped" {
  reduction = old_wrapper.take_over(new_request().bytes()).reduce_for(Schema(setup_v3).blank())
  :impossible(losses) = reduction else panic("possible")
  expect texts(losses)
    == ["record kind 3 (optional extension)", "record kind 5 (required extension)"]
}

test "a record's unknown fields are listed after its named ones" {
  plugin = Schema(setup_v1, [sidechain_v1, output_v2])
  reduction = Schema(setup_v2).take_over(new_request().bytes()).reduce_for(plugin.blank())
  :lossy(_, losses) = reduction else panic("not lossy")
  expect texts(losses) == ["setup.gain", "setup (unknown fields)"]
}

test "reducing doesn't grow a record from an older sender" {
  passed = new_plugin.take_over(old_request().bytes())
  expect passed.reduce_for(new_plugin.blank()) == :complete(copy old_request().bytes())
}

// README.md gives this limit.
test "a record that ends inside an unknown field is refused after a reduction, as it was before" {
  bytes = raw(1, [0, 0, 0, 0, 1, 0])
  expect old_wrapper.take_over(bytes).reduce_for(new_plugin.blank()) == :complete(bytes)
  expect new_plugin.read(bytes) fails :split_field(1)
}
