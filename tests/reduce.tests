import paramblock { Loss, Message, Schema }
import ./blocks { raw }
import ./studio { setup_v1, setup_v4, sample_rate, gain, position, sidechain_v1, sidechain_v2, bus }
import ./studio { label, surround, old_side, new_side }

fn busy_request() -> Message {
  var request = Message(setup_v4)
  request.set(sample_rate, 96_000)
  request.set(position, 480)
  request.add(surround, :optional)
  request.add(sidechain_v2, :required)
  request.set(bus, 3)
  request.set(label, [u8('k'); 8])
  request
}

test "a receiver that knows everything gets the request as it is" {
  request = busy_request()
  expect request.reduce_for(new_side.blank()) == :complete(copy request.bytes())
}

test "an older receiver accepts the reduced request, and the losses name the rest" {
  request = busy_request()
  expect old_side.read(request.bytes()) fails :unknown_tail(1)

  :lossy(bytes, losses) = request.reduce_for(old_side.blank()) else panic("not lossy")
  expect losses == [
    Loss { kind: 1, record: "setup", field: "position", need: :required },
    Loss { kind: 67, record: "surround", field: none, need: :optional },
    Loss { kind: 3, record: "sidechain", field: "label", need: :required },
  ]
  expect losses.map(loss => "{loss}").join(", ")
    == "setup.position, surround (optional extension), sidechain.label"

  block = old_side.read(bytes)
  expect block.root().get(sample_rate) == 96_000
  expect (try block.extension(sidechain_v1)).get(bus) == 3
}

test "cutting off fields that have their defaults loses nothing" {
  expect Message(setup_v4).reduce_for(old_side.blank()) == :complete(raw(1, [0, 0, 0, 0]))
}

test "a required extension is never dropped, and the other losses are still listed" {
  :impossible(losses) = busy_request().reduce_for(Schema(setup_v1).blank()) else panic("possible")
  expect losses.map(loss => "{loss}")
    == ["setup.position", "surround (optional extension)", "sidechain (required extension)"]
}

test "a field that only partly fits is lost whole" {
  var request = Message(setup_v4)
  request.set(gain, 0.5)
  :lossy(bytes, losses) = request.reduce_for(raw(1, List.filled(7, u8(0)))) else panic("not lossy")
  expect bytes == raw(1, [0, 0, 0, 0])
  expect losses.map(loss => "{loss}") == ["setup.gain"]
}

test "a description that's malformed, or of another call, is refused" {
  request = busy_request()
  expect request.reduce_for([]) fails :truncated(0)
  expect request.reduce_for(raw(3, [])) fails :wrong_root(3)
  expect request.reduce_for(raw(1, [], next: 16) + raw(1, [0])) fails :repeated(1)
  expect request.reduce_for(raw(1, [], next: 16) + raw(9, [], flags: 1)) fails :unknown_required(9)
}
