// A wrapper reduces a request that it took over, for a plugin that's older than the host.

import paramblock { Loss, Schema }
import ./blocks { raw }
import ./studio { setup_v1, setup_v2, setup_v3, gain, frames, sidechain_v1, bus, output_v1 }
import ./studio { output_v2, channels, order, old_wrapper, new_plugin, new_request, old_request }

fn texts(losses: [Loss]) -> List<Text> { losses.map(loss => "{loss}") }

test "the plugin gets the unknown bytes that it knows, and the rest are losses" {
  plugin = Schema(setup_v2, [output_v1])
  reduction = old_wrapper.take_over(new_request().bytes()).reduce_for(plugin.blank())
  :lossy(bytes, losses) = reduction else panic("not lossy")
  expect texts(losses) == [
    "setup (unknown fields)",
    "record kind 3 (optional extension)",
    "record kind 5 (unknown fields)",
  ]
  expect losses == [
    Loss { kind: 1, record: "setup", field: none, need: :required, is_unknown_fields: true },
    Loss { kind: 3, record: "record kind 3", field: none, need: :optional },
    Loss {
      kind: 5,
      record: "record kind 5",
      field: none,
      need: :required,
      is_unknown_fields: true,
    },
  ]

  expect bytes.size == 41
  block = plugin.read(bytes)
  expect block.root().get(gain) == 0.5 and block.extension(output_v1)?.get(channels) == 4
}

test "cutting unknown bytes that are zeros loses nothing" {
  var request = new_request()
  request.set(frames, 512)
  request.set(order, 0)

  plugin = Schema(setup_v2, [sidechain_v1, output_v1])
  reduction = old_wrapper.take_over(request.bytes()).reduce_for(plugin.blank())
  :complete(bytes) = reduction else panic("not complete")
  expect bytes.size == 58
  expect plugin.read(bytes).extension(sidechain_v1)?.get(bus) == 2
}

test "a required extension of unknown kind is never dropped" {
  reduction = old_wrapper.take_over(new_request().bytes()).reduce_for(Schema(setup_v3).blank())
  :impossible(losses) = reduction else panic("possible")
  expect texts(losses)
    == ["record kind 3 (optional extension)", "record kind 5 (required extension)"]
}

test "a record's unknown fields are listed after its named ones" {
  plugin = Schema(setup_v1, [sidechain_v1, output_v2])
  reduction = Schema(setup_v2).take_over(new_request().bytes()).reduce_for(plugin.blank())
  :lossy(_, losses) = reduction else panic("not lossy")
  expect texts(losses) == ["setup.gain", "setup (unknown fields)"]
}

test "reducing doesn't grow a record from an older sender" {
  passed = new_plugin.take_over(old_request().bytes())
  expect passed.reduce_for(new_plugin.blank()) == :complete(copy old_request().bytes())
}

// README.md gives this limit.
test "a record that ends inside an unknown field is refused after a reduction, as it was before" {
  bytes = raw(1, [0, 0, 0, 0, 1, 0])
  expect old_wrapper.take_over(bytes).reduce_for(new_plugin.blank()) == :complete(bytes)
  expect new_plugin.read(bytes) fails :split_field(1)
}
