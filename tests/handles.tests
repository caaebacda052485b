// A handle works with every version of its record, and with no other layout of the same kind.

import paramblock { Field, FieldSpec, Layout, Message, Schema, Value, field }
import sim
import tasks
import ./studio { setup_v1, setup_v2, setup_v3, gain, frames }

// The first two fields of `setup`, to declare its forks with.
const rate_spec = field("sample_rate", u32(48_000))
const gain_spec = field("gain", F32(1.0))
const root = Layout(9, "root", [])
const fork = setup_v1.followed_by([field("bypass", u32(0))])

fn set_in<T: Value>(layout: Layout, handle: Field<T>) {
  var message = Message(layout)
  message.set(handle, handle.default)
}

fn get_from<T: Value + Plain>(layout: Layout, handle: Field<T>) -> T {
  schema = Schema(layout)
  blank = schema.blank()
  schema.read(blank).root().get(handle)
}

fn is_in<T: Value>(layout: Layout, handle: Field<T>) -> Bool {
  schema = Schema(layout)
  blank = schema.blank()
  schema.read(blank).root().has(handle)
}

fn finds_extension(known: Layout, asked: Layout) -> Bool {
  schema = Schema(root, [known])
  blank = schema.blank()
  schema.read(blank).extension(asked) is not none
}

fn expect_refused_by_v2<T: Value + Plain>(fields: [FieldSpec], name: Str) {
  sim.allow_panics(4)
  other = Layout(1, "setup", fields)
  handle = other.field<T>(name)
  expect tasks.isolated(() => set_in(setup_v2, handle)) fails tasks.StopReport { .. }
  expect tasks.isolated(() => get_from(setup_v2, handle)) fails tasks.StopReport { .. }
  expect tasks.isolated(() => is_in(setup_v2, handle)) fails tasks.StopReport { .. }
  expect tasks.isolated(() => finds_extension(setup_v2, other)) fails tasks.StopReport { .. }
}

test "a handle from a fork can't change the field that's in its place" {
  sim.allow_panics(1)
  expect tasks.isolated(() => {
    var message = Message(setup_v2)
    message.set(fork.field<u32>("bypass"), 1)
  }) fails tasks.StopReport { .. }
}

test "a handle is refused if its field differs in name, type or default" {
  expect_refused_by_v2<u32>([rate_spec, field("bypass", u32(0))], "bypass")
  expect_refused_by_v2<F32>([rate_spec, field("trim", F32(1.0))], "trim")
  expect_refused_by_v2<u32>([rate_spec, field("gain", F32(1.0).bits())], "gain")
  expect_refused_by_v2<F32>([rate_spec, field("gain", F32(0.5))], "gain")
}

test "a handle is refused if the fields before it differ" {
  expect_refused_by_v2<F32>([field("frames", u32(512)), gain_spec], "gain")
  expect_refused_by_v2<F32>([gain_spec, rate_spec], "gain")
  expect_refused_by_v2<u32>([rate_spec, field("a", u8(0)), field("b", u32(0))], "b")
}

test "a handle that an inserted field moved past the schema's end is refused" {
  sim.allow_panics(1)
  var request = Message(setup_v2)
  request.set(gain, 0.0)

  schema = Schema(setup_v2)
  moved = setup_v1.followed_by([field("channels", u32(2)), gain_spec]).field<F32>("gain")
  expect tasks.isolated(
    () => schema.read(request.bytes()).root().get(moved)
  ) fails tasks.StopReport { .. }
}

test "a handle from a fork with fewer but wider fields is refused" {
  sim.allow_panics(2)
  narrow = Layout(1, "setup", [field("bus", u8(0)), field("mode", u8(0)), field("mute", u8(0))])
  pan = setup_v1.followed_by([field("pan", u8(64))]).field<u8>("pan")
  expect tasks.isolated(() => get_from(narrow, pan)) fails tasks.StopReport { .. }
  expect tasks.isolated(() => is_in(narrow, pan)) fails tasks.StopReport { .. }
}

test "a handle for a field that two layouts share works with both" {
  var message = Message(setup_v2)
  message.set(each(setup_v1, setup_v3, fork).field<u32>("sample_rate"), 96_000)
  message.set(Layout(1, "declared again", [rate_spec, gain_spec]).field<F32>("gain"), 0.5)

  schema = Schema(setup_v2)
  setup = schema.read(message.bytes()).root()
  expect setup.get(each(setup_v1, setup_v3, fork).field<u32>("sample_rate")) == 96_000
  expect setup.get(setup_v3.field<F32>("gain")) == 0.5
}

test "a handle that's newer than the schema reads as its default" {
  expect get_from(each(setup_v1, setup_v2), frames) == 512
}

test "an extension can be asked for by any of its versions" {
  empty = Layout(1, "setup", [])
  expect finds_extension(
    each(empty, setup_v1, setup_v2, setup_v3),
    each(empty, setup_v1, setup_v2, setup_v3),
  )
}

test "a handle of another kind is refused" {
  sim.allow_panics(2)
  handle = Layout(2, "setup", [rate_spec]).field<u32>("sample_rate")
  expect tasks.isolated(() => get_from(setup_v1, handle)) fails tasks.StopReport { .. }
  expect tasks.isolated(() => is_in(setup_v1, handle)) fails tasks.StopReport { .. }
}

// There are few names, so that two layouts often have one in different places.
type Name = a | b | c | d
data Declared { name: Name, default: u8, value: u8 }
type Few = List<Declared> where it.size <= 3

fn without_repeats(fields: [Declared]) -> List<Declared> {
  var kept = List<Declared>()
  for declared in fields {
    if not kept.any(earlier => earlier.name == declared.name) { kept.push(declared) }
  }

  kept
}

fn declarations(fields: [Declared]) -> List<(Name, u8)> {
  fields.map(declared => (declared.name, declared.default))
}

fn layout_of(fields: [Declared]) -> Layout {
  Layout(1, "setup", fields.map(declared => field("{declared.name}", declared.default)))
}

test "a handle reads what was set under its name, unless it's from a fork and panics" (
  shared: Few,
  our_rest: Few,
  their_rest: Few,
) {
  sim.allow_panics(4)
  ours = without_repeats(shared + our_rest)
  theirs = without_repeats(shared + their_rest)
  layout = layout_of(ours)
  schema = Schema(layout)
  var request = Message(layout)
  for declared in ours {
    request.set(layout.field<u8>("{declared.name}"), declared.value)
  }

  for index, declared in theirs {
    handle = layout_of(theirs).field<u8>("{declared.name}")
    seen = tasks.isolated(
      () => schema.read(request.bytes()).root().get(handle)
    ) catch tasks.StopReport(_) {
      count = min(ours.size, index + 1)
      expect declarations(ours[..count]) != declarations(theirs[..count])
      continue
    }

    sent = ours.first_where(each => each.name == declared.name)
    expect seen == (sent?.value else declared.default)
  }
}
