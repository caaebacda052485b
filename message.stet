// Building a block: a request, an answer, or the space for an answer.

part of paramblock

// What a receiver that doesn't know an extension should do: refuse the call, or skip it.
pub type Need = required | optional

// A block that's being built, or that was taken over. Make it away from the audio thread. After
// that, looking at a field, setting one and sending the block don't allocate.
pub type Message {
  block: List<u8>,
  records: List<PlacedRecord>,

  // The index of each record that was taken over, by its kind. Any that were added come after them.
  taken_indexes: Map<u32, Size> = Map(),
}
  claim @records.size >= 1 and @records[0].at == 0 and @records[0].need == :required
  claim every record in @records { record.end() <= @block.size and record.has_header_in(@block) }
  claim every record in @records {
    record.has_whole_fields() and record.has_clear_room_in(@block)
  }

  // The records and their room fill the block, in order, and each has its own kind.
  claim @records[@records.size - 1].end() == @block.size
  claim every record in @records { record.at <= u32.max_value() }
  claim every i in 1..@records.size { @records[i - 1].end() == @records[i].at }
  claim every i, record in @records {
    every j in 0..i {
      @records[j].end() <= record.at and @records[j].layout.kind != record.layout.kind
    }
  }

  claim are_indexed(@records, @taken_indexes)

spec fn are_indexed(records: [PlacedRecord], indexes: Map<u32, Size>) -> Bool {
  indexes.size <= records.size
    and every i in 0..indexes.size { indexes.has(records[i].layout.kind) }
    and every kind: u32 {
      if indexes.get(kind) is some(index) {
        index < records.size and records[index].layout.kind == kind
      }
    }
}

// A record that was taken over may not have its layout's size. A longer one ends in unknown bytes,
// and a shorter one is followed by room for the rest of its fields. If its kind is unknown, its
// layout has no fields.
type PlacedRecord { layout: Layout, at: Size, size: RecordSize, need: Need }

spec fn PlacedRecord.end(self) -> Int { @at + max(@size, @layout.size) }

spec fn PlacedRecord.has_whole_fields(self) -> Bool {
  @size >= @layout.size or @layout.whole_fields_within(@size) == @size
}

// The room is zeros, so the fields that the record doesn't hold yet have their defaults there.
spec fn PlacedRecord.has_clear_room_in(self, block: [u8]) -> Bool {
  every i in @at + @size..@end() { block.get(i) == 0 }
}

spec fn PlacedRecord.flags(self) -> Int {
  if @at > 0 and @need == :required { 1 } else { 0 }
}

spec fn PlacedRecord.has_header_in(self, block: [u8]) -> Bool {
  size_at(block, @at) == @size
    and kind_at(block, @at) == @layout.kind
    and link_at(block, @at) == (if @end() == block.size { 0 } else { @end() })
    and flags_at(block, @at) == @flags()
}

// Returns where the last field ends that the record holds, and that lies wholly within `room`
// bytes. There's no telling where unknown bytes could be split, so they count as one last field.
fn PlacedRecord.whole_fields_within(self, room: RecordSize) -> RecordSize {
  claim result <= room and result <= @size
  claim if room >= @size { result == @size } else { result == @layout.whole_fields_within(room) }

  if room >= @size { @size } else { @layout.whole_fields_within(room) }
}

// Starts a message with its first record. Every field has its default.
pub fn Message.new(root: Layout) -> Message {
  claim result.records == [PlacedRecord { layout: root, at: 0, size: root.size, need: :required }]
  claim every i in 16..result.block.size { result.block[i] == 0 }

  var block = List<u8>()
  put_blank_record(edit block, root, flags: 0)
  first = PlacedRecord { layout: root, at: 0, size: root.size, need: :required }
  Message { block, records: [first] }
}

// Adds an extension, of a kind that the message doesn't have yet. Every field has its default.
// Links are u32s, so the records before it have to take less than 4 GiB.
pub fn Message.add(edit self, layout: Layout, need: Need) {
  spec added = PlacedRecord { layout, at: old @block.size, size: layout.size, need }
  claim @records == old @records + [added]
  claim every i in old @block.size + 16..@block.size { @block[i] == 0 }

  // The fields that were there keep their values.
  claim every record in old @records {
    every i in record.at + 16..record.end() { @block[i] == (old @block)[i] }
  }

  if @record_of(layout.kind) is not none { panic("the message already has a record of this kind") }
  if @block.size > u32.max_value() { panic("the message is too long for a link to reach its end") }

  at = @block.size
  @block.store_le32(@records[@records.size - 1].at + link_offset, u32(at))
  put_blank_record(edit @block, layout, flags: if need == :required { required_flag } else { 0 })
  @records.push(PlacedRecord { layout, at, size: layout.size, need })
}

// Says whether the message has a record of this layout's kind, even one that the schema that took
// it over doesn't know. Ask before you `add` to such a message, or use an extension's handles.
pub fn Message.has_extension(self, layout: Layout) -> Bool {
  claim result == has_kind(@block, layout.kind)
  claim never panics
  claim never allocates

  proof message_is_a_chain(self)
  @record_of(layout.kind) is not none
}

// Says whether the message holds a field, which it doesn't if the sender was too old to send it.
// The message has to have the field's record, in a version that has the field.
pub fn Message.has<T: Value>(self, field: Field<T>) -> Bool {
  claim @has_field(field) and result == @is_long_enough_for(field)
  claim never panics except [no_such_record, record_is_too_old, from_another_layout]
  claim if @has_field(field) {
    no_such_record never called
      and record_is_too_old never called
      and from_another_layout never called
  }

  claim never allocates

  field.offset + T.width <= @records[@index_for(field)].size
}

// Returns a field's value, or its default if it isn't held. The message has to have the field's
// record, in a version that has the field.
pub fn Message.get<T: Value + Plain>(self, field: Field<T>) -> T {
  spec first = @start_of(field)
  claim @has_field(field)
  claim if @is_long_enough_for(field) {
    identical(result, T.decode(@block[first..first + T.width], field.default))
  } else {
    identical(result, field.default)
  }

  claim never panics except [no_such_record, record_is_too_old, from_another_layout]
  claim if @has_field(field) {
    no_such_record never called
      and record_is_too_old never called
      and from_another_layout never called
  }

  claim never allocates

  record = @records[@index_for(field)]
  if field.offset + T.width > record.size { return field.default }
  start = record.at + field.offset
  T.decode(@block[start..start + T.width], field.default)
}

// Sets a field. The message has to have its record, in a version that has the field. If the record
// doesn't hold the field yet, it grows to the field's end, and any fields between have their
// defaults.
pub fn Message.set<T: Value>(edit self, field: Field<T>, value: T) {
  // It stores the value in one of the record's own fields.
  spec first = (old self).start_of(field)
  claim @has_field(field) and @block.size == old @block.size
  claim field.holds(@block[first..first + T.width], value)

  // Nothing else changes, but for the size of a record that didn't hold the field.
  claim @records.size == old @records.size and every index, record in @records {
    record.is_grown_from((old @records)[index], field.kind, field.offset + T.width)
  }

  claim every i in 0..@block.size {
    @block[i] == (old @block)[i]
      or first <= i < first + T.width
      or (not (old self).is_long_enough_for(field) and 0 <= i - (first - field.offset) < 4)
  }

  // So every other field keeps its value.
  claim every record in @records {
    every index, placed in record.layout.fields {
      if record.layout.kind != field.kind or index != field.index {
        every i in record.at + placed.start..record.at + placed.end { @block[i] == (old @block)[i] }
      }
    }
  }

  claim never panics except [no_such_record, record_is_too_old, from_another_layout]
  claim if (old self).has_field(field) {
    no_such_record never called
      and record_is_too_old never called
      and from_another_layout never called
  }

  claim never allocates

  index = @index_for(field)
  @grow(index, field.offset + T.width)

  start = @records[index].at + field.offset
  field.store(value, edit @block[start..start + T.width])
}

// Makes a record reach `end`, where one of its fields ends, if it doesn't already.
fn Message.grow(edit self, index: Size, end: Int) {
  proved require index < @records.size,
    any placed in @records[index].layout.fields { placed.end == end }
  spec before = (old @records)[index]
  claim @records.size == old @records.size and every i, record in @records {
    record.is_grown_from((old @records)[i], before.layout.kind, end)
  }

  claim @block.size == old @block.size and every i in 0..@block.size {
    @block[i] == (old @block)[i] or (before.size < end and before.at <= i < before.at + 4)
  }

  if end <= @records[index].size { return }
  @records[index].size = end
  @block.store_le32(@records[index].at, u32(end))
}

// The record is as it was, except that one of this kind now reaches `end`.
spec fn PlacedRecord.is_grown_from(self, before: PlacedRecord, kind: u32, end: Int) -> Bool {
  @layout == before.layout
    and @at == before.at
    and @need == before.need
    and @size == if @layout.kind == kind { max(before.size, end) } else { before.size }
}

// Returns the index of a handle's record, and panics unless that record's layout has the field.
fn Message.index_for<T: Value>(self, field: Field<T>) -> Size {
  claim @index_of(field.kind) == result and @has_field(field)
  claim never panics except [no_such_record, record_is_too_old, from_another_layout]
  claim if @has_field(field) {
    no_such_record never called
      and record_is_too_old never called
      and from_another_layout never called
  }

  index = @index_of(field.kind) else no_such_record()
  layout = @records[index].layout
  if layout.is_too_old_for(field) { record_is_too_old() }
  if not layout.has_field(field) { from_another_layout() }
  index
}

fn Field.store<T: Value>(self, value: T, edit bytes: [u8]) {
  proved require bytes.size == T.width
  claim @holds(bytes, value)

  value.encode(@default, edit bytes)
}

// The bytes read as this value, and they're zeros just if it's the default.
spec fn Field.holds<T: Value>(self, bytes: [u8], value: T) -> Bool {
  opaque
  bytes.size == T.width
    and identical(T.decode(bytes, @default), value)
    and (every byte in bytes { byte == 0 }) == identical(value, @default)
}

fn no_such_record() -> never { panic("the message has no record of this field's kind") }
fn record_is_too_old() -> never { panic("the record is too old for this field") }

spec fn Message.has_field<T: Value>(self, field: Field<T>) -> Bool {
  @record_of(field.kind) is some(record) and record.layout.has_field(field)
}

spec fn Message.is_long_enough_for<T: Value>(self, field: Field<T>) -> Bool {
  @record_of(field.kind) is some(record) and field.offset + T.width <= size_at(@block, record.at)
}

spec fn Message.start_of<T: Value>(self, field: Field<T>) -> Int {
  (@record_of(field.kind)?.at else 0) + field.offset
}

// The block to send.
pub fn Message.bytes(self) -> [u8] {
  claim result == @block and is_well_formed(result)
  claim every at: Int {
    is_record(result, at) == any record in @records { record.at == at }
  }

  claim never allocates

  proof message_is_a_chain(self)
  @block
}

proof fn message_is_a_chain(message: Message) {
  claim is_well_formed(message.block)
  claim every at: Int {
    is_record(message.block, at) == any record in message.records { record.at == at }
  }

  records_are(message.block, message.records.map(record => record.at))
}

// Whether a field has anything but its default.
spec fn Message.is_set(self, record: PlacedRecord, placed: PlacedField) -> Bool {
  any i in record.at + placed.start..record.at + placed.end { @block.get(i) != 0 }
}

// Whether any of a record's unknown bytes, from the offset `first` on, isn't zero.
spec fn Message.sets_unknown_from(self, record: PlacedRecord, first: Int) -> Bool {
  any i in record.at + max(first, record.layout.size)..record.at + record.size {
    @block.get(i) != 0
  }
}

// Whether every field that's set lies wholly within the record's first `room` bytes, where its
// unknown bytes count as one field.
spec fn Message.fits(self, record: PlacedRecord, room: Int) -> Bool {
  @known_fields_fit(record, room) and (record.size <= room or not @sets_unknown_from(record, 16))
}

spec fn Message.known_fields_fit(self, record: PlacedRecord, room: Int) -> Bool {
  every placed in record.layout.fields { placed.end <= room or not @is_set(record, placed) }
}

inline fn Message.record_of(self, kind: u32) -> read PlacedRecord? {
  claim (result is not none) == @records.any(record => record.layout.kind == kind)
  claim if result is some(record) { record.layout.kind == kind and @records.has(record) }

  @records[try @index_of(kind)]
}

inline fn Message.index_of(self, kind: u32) -> Size? {
  claim (result is not none) == @records.any(record => record.layout.kind == kind)
  claim if result is some(index) {
    index < @records.size and @records[index].layout.kind == kind
  }

  if @is_large() { return @look_up(kind) }
  @records.find_where(record => record.layout.kind == kind)
}

fn Message.bytes_of(self, record: PlacedRecord) -> [u8] {
  from self

  @block[record.at..record.at + record.size]
}

// A block with each of the schema's records at its full size, and nothing set. It serves both as
// the space to offer for a reply, and as a description of what this side understands.
pub fn Schema.blank(self) -> List<u8> {
  claim @is_described_by(result)
  claim every at: Int {
    if is_record(result, at) {
      every i in at + 16..at + size_at(result, at) { result[i] == 0 }
    }
  }

  var message = Message(@root)
  for count, layout in @extensions {
    invariant message.records.size == count + 1 and message.records[0].layout == @root
    invariant every i in 1..=count {
      message.records[i].layout == @extensions[i - 1] and message.records[i].need == :optional
    }

    invariant every record in message.records {
      record.size == record.layout.size
        and every i in record.at + 16..record.end() { message.block[i] == 0 }
    }

    message.add(layout, :optional)
  }

  proof message_is_a_chain(message)
  take message.block
}

// The block has an optional record of the full size for each layout, and no others.
spec fn Schema.is_described_by(self, block: [u8]) -> Bool {
  is_well_formed(block)
    and kind_at(block, 0) == @root.kind
    and every layout in @extensions { has_kind(block, layout.kind) }
    and every at: Int {
      if is_record(block, at) {
        @layout_of(u32(kind_at(block, at))) is some(layout)
          and size_at(block, at) == layout.size
          and flags_at(block, at) == 0
      }
    }
}

fn put_blank_record(edit block: List<u8>, layout: Layout, flags: u32) {
  spec at = old block.size
  claim block.size == at + layout.size and block[..at] == old block
  claim size_at(block, at) == layout.size and kind_at(block, at) == layout.kind
  claim link_at(block, at) == 0 and flags_at(block, at) == flags
  claim every i in at + 16..block.size { block[i] == 0 }

  block.put_le32(u32(layout.size))
  block.put_le32(layout.kind)
  block.put_le32(0)
  block.put_le32(flags)
  block.grow_by(layout.size - header_size, 0)
}
