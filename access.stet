// Looking at a message's fields, and setting them.

part of paramblock

// Says whether the message has a record of this layout's kind, even one that the schema that took
// it over doesn't know. Ask before you `add` to such a message, or use an extension's handles.
pub fn Message.has_extension(self, layout: Layout) -> Bool {
  claim result == has_kind(@block, layout.kind)
  claim never panics
  claim never allocates

  proof message_is_a_chain(self)
  @record_of(layout.kind) is not none
}

// Says whether the message holds a field, which it doesn't if the sender was too old to send it.
// The message has to have the field's record, in a version that has the field.
pub fn Message.has<T: Value>(self, field: Field<T>) -> Bool {
  claim @has_field(field) and result == @is_long_enough_for(field)
  claim never panics except [bad_handle]
  claim if @has_field(field) { bad_handle never called }
  claim never allocates

  field.offset + T.width <= @records[@index_for(field)].size
}

// Returns a field's value, or its default if it isn't held. The message has to have the field's
// record, in a version that has the field.
pub fn Message.get<T: Value + Plain>(self, field: Field<T>) -> T {
  spec first = @start_of(field)
  claim @has_field(field)
  claim if @is_long_enough_for(field) {
    identical(result, T.decode(@block[first..first + T.width], field.default))
  } else {
    identical(result, field.default)
  }

  claim never panics except [bad_handle]
  claim if @has_field(field) { bad_handle never called }
  claim never allocates

  record = @records[@index_for(field)]
  if field.offset + T.width > record.size { return field.default }
  start = record.at + field.offset
  T.decode(@block[start..start + T.width], field.default)
}

// Sets a field. The message has to have its record, in a version that has the field. If the record
// doesn't hold the field yet, it grows to the field's end, and any fields between have their
// defaults.
pub fn Message.set<T: Value>(edit self, field: Field<T>, value: T) {
  // It stores the value in one of the record's own fields.
  spec first = (old self).start_of(field)
  claim @has_field(field) and @block.size == old @block.size
  claim field.holds(@block[first..first + T.width], value)

  // Nothing else changes, but for the size of a record that didn't hold the field.
  claim @records.size == old @records.size and every index, record in @records {
    record.is_grown_from((old @records)[index], field.kind, field.offset + T.width)
  }

  claim every i in 0..@block.size {
    @block[i] == (old @block)[i]
      or first <= i < first + T.width
      or (not (old self).is_long_enough_for(field) and 0 <= i - (first - field.offset) < 4)
  }

  // So every other field keeps its value.
  claim every record in @records {
    every index, placed in record.layout.fields {
      if record.layout.kind != field.kind or index != field.index {
        every i in record.at + placed.start..record.at + placed.end { @block[i] == (old @block)[i] }
      }
    }
  }

  claim never panics except [bad_handle]
  claim if (old self).has_field(field) { bad_handle never called }
  claim never allocates

  index = @index_for(field)
  @grow(index, field.offset + T.width)

  start = @records[index].at + field.offset
  field.store(value, edit @block[start..start + T.width])
}

// Makes a record reach `end`, where one of its fields ends, if it doesn't already.
fn Message.grow(edit self, index: Size, end: Int) {
  proved require index < @records.size,
    any placed in @records[index].layout.fields { placed.end == end }
  spec before = (old @records)[index]
  claim @records.size == old @records.size and every i, record in @records {
    record.is_grown_from((old @records)[i], before.layout.kind, end)
  }

  claim @block.size == old @block.size and every i in 0..@block.size {
    @block[i] == (old @block)[i] or (before.size < end and before.at <= i < before.at + 4)
  }

  if end <= @records[index].size { return }
  @records[index].size = end
  @block.store_le32(@records[index].at, u32(end))
}

// The record is as it was, except that one of this kind now reaches `end`.
spec fn PlacedRecord.is_grown_from(self, before: PlacedRecord, kind: u32, end: Int) -> Bool {
  @layout == before.layout
    and @at == before.at
    and @is_required_extension == before.is_required_extension
    and @size == if @layout.kind == kind { max(before.size, end) } else { before.size }
}

// Returns the index of a handle's record, and panics unless that record's layout has the field.
fn Message.index_for<T: Value>(self, field: Field<T>) -> Size {
  claim @index_of(field.kind) == result and @has_field(field)

  index = @index_of(field.kind) else bad_handle(:no_such_record)
  layout = @records[index].layout
  if layout.is_too_old_for(field) { bad_handle(:record_is_too_old) }
  if not layout.has_field(field) { bad_handle(:from_another_layout) }
  index
}

fn Field.store<T: Value>(self, value: T, edit bytes: [u8]) {
  proved require bytes.size == T.width
  claim @holds(bytes, value)

  value.encode(@default, edit bytes)
}

// The bytes read as this value, and they're zeros just if it's the default.
spec fn Field.holds<T: Value>(self, bytes: [u8], value: T) -> Bool {
  opaque
  bytes.size == T.width
    and identical(T.decode(bytes, @default), value)
    and (every byte in bytes { byte == 0 }) == identical(value, @default)
}

spec fn Message.has_field<T: Value>(self, field: Field<T>) -> Bool {
  @record_of(field.kind) is some(record) and record.layout.has_field(field)
}

spec fn Message.is_long_enough_for<T: Value>(self, field: Field<T>) -> Bool {
  @record_of(field.kind) is some(record) and field.offset + T.width <= size_at(@block, record.at)
}

spec fn Message.start_of<T: Value>(self, field: Field<T>) -> Int {
  (@record_of(field.kind)?.at else 0) + field.offset
}
