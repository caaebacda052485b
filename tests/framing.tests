// A block has no total length or checksum, and what follows its last record is never read.

import paramblock { Message, Schema }
import ./studio { setup_v1, output_v1, channels }

const old_plugin = Schema(setup_v1)

fn quad_request() -> List<u8> {
  var request = Message(setup_v1)
  request.add(output_v1, :required)
  request.set(channels, 4)
  request.short_form()
}

test "a required extension is refused in a block that arrives alone and undamaged" {
  expect quad_request().size == 33
  expect old_plugin.read(quad_request()) fails refusal
    and "{refusal}" == "record kind 5 is required but unknown"
}

test "a zeroed link hides it" {
  var damaged = quad_request()
  damaged[8] = 0
  expect old_plugin.read(damaged).skipped().is_empty()
}

test "so does joining its block after another" {
  joined = Message(setup_v1).short_form() + quad_request()
  expect joined.size == 16 + 33
  expect old_plugin.read(joined).skipped().is_empty()
}
