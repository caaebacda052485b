import paramblock { Message }
import ./blocks { raw, junk }
import ./studio { setup_v1, setup_v4, sample_rate, gain, frames, position, sidechain_v1 }
import ./studio { sidechain_v2, bus, label, surround, speakers, old_side, new_side }

test "a reply writes whole fields, and nothing else, for every size of space" {
  var answer = Message(setup_v4)
  answer.set(sample_rate, 44_100)
  answer.set(frames, 6)
  answer.set(gain, 3.0)
  answer.set(position, -1)

  room = each(16..40)
  var space = raw(1, junk(room - 16)) + junk(8)
  fit = answer.reply_into(edit space)

  end = try [16, 20, 24, 26, 34].filter(boundary => boundary <= room).last()
  expect space == raw(1, answer.bytes()[16..end]) + junk(room - end + 8)
  expect fit == if room >= 34 { :whole } else { :trimmed }
}

test "leaving out fields that have their defaults loses nothing" {
  var answer = Message(setup_v4), space = old_side.blank()
  answer.set(sample_rate, 96_000)
  expect answer.reply_into(edit space) == :whole
  expect old_side.read(space).root().get(sample_rate) == 96_000
}

test "a new caller can tell what an old plugin didn't answer" {
  var answer = Message(setup_v1), space = new_side.blank()
  answer.add(sidechain_v1, :optional)
  answer.set(bus, 4)
  expect answer.reply_into(edit space) == :whole

  reply = new_side.read(space)
  expect reply.root().has(sample_rate) and not reply.root().has(gain)
  sidechain = try reply.extension(sidechain_v2)
  expect sidechain.get(bus) == 4 and not sidechain.has(label)
  expect reply.extension(surround) is none
}

test "records with no answer leave the chain, and the rest keep their places and flags" {
  var answer = Message(setup_v1)
  answer.add(surround, :optional)
  answer.set(speakers, 7)

  unanswered = raw(8, junk(1), next: 33) + raw(9, [], next: 49)
  var space = raw(1, [], next: 16) + unanswered + raw(67, junk(4), flags: 1)
  expect answer.reply_into(edit space) == :whole
  expect space == raw(1, [], next: 49) + unanswered + raw(67, [1, 0, 0, 0], flags: 1)
}

test "an optional answer that wasn't asked for is trimmed" {
  var answer = Message(setup_v1), space = old_side.blank()
  answer.add(surround, :optional)
  expect answer.reply_into(edit space) == :trimmed
}

test "a refused reply changes nothing, even if the fault is in the last record" {
  var answer = Message(setup_v1)
  answer.set(sample_rate, 1)
  answer.add(sidechain_v1, :optional)
  answer.add(surround, :required)

  start = raw(1, junk(4), next: 20) + raw(3, junk(1), next: 37)
  (last, reason) = each(
    (raw(9, [], flags: 1), paramblock.Refusal.unknown_required(9)),
    (raw(9, []), paramblock.Refusal.not_offered(67)),
    (raw(3, []), paramblock.Refusal.repeated(3)),
    (raw(67, [], next: 20), paramblock.Refusal.bad_link(37)),
    (copy raw(67, junk(4))[..19], paramblock.Refusal.truncated(37)),
  )

  var space = start + last
  expect answer.reply_into(edit space) fails refusal and refusal == reason
  expect space == start + last
}

test "a reply to another call is refused" {
  var space = raw(2, [0])
  expect Message(setup_v1).reply_into(edit space) fails :wrong_root(2)
}
