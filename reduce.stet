// Cutting a request down to what an older receiver understands.

part of paramblock

// The block is inside the case, so that a sender can't send it without seeing whether it's lossy.
pub type Reduction =
  | complete(List<u8>)
  | lossy(List<u8>, List<Loss>)
  | impossible(List<Loss>)  // The receiver doesn't know a required extension.

// Something that was asked for and that the receiver won't see. It's a field that was set, or
// unknown bytes that weren't zeros, or if it's neither, a whole extension. `need` is the record's,
// and a first record counts as required.
pub data Loss { kind: u32, record: Text, field: Text?, need: Need, is_unknown_fields: Bool = false }

Loss is Shown {
  fn text(self) -> Text {
    if @is_unknown_fields { return "{@record} (unknown fields)" }
    if @field is some(name) { "{@record}.{name}" } else { "{@record} ({@need.name} extension)" }
  }
}

// Works out what to send to the receiver whose `Schema.blank()` is `description`. Each record keeps
// the whole fields that the receiver knows, whether or not this side does. Losses are listed in the
// message's order.
pub fn Message.reduce_for(self, description: [u8]) -> Reduction fails Refusal {
  claim succeeds == @accepts_offer(description)

  // A required extension is never dropped, and nothing else makes a request impossible.
  claim if succeeds {
    (result is :impossible(_)) == any record in @records { record.is_refused_by(description) }
  }

  // The losses are exactly what the receiver has no place for, and `complete` means there are none.
  claim if succeeds {
    result.losses() == @losses_before(description, @records.size)
  }

  claim if succeeds { (result is :complete(_)) == result.losses().is_empty() }

  // What's sent is all the rest.
  claim if succeeds and result.block() is some(sent) {
    @is_reduced_to(sent, description, @records.size)
  }

  claim never panics
  claim terminates

  @check_offer(description)
  finder = @record_finder(description)

  var block = List<u8>(), last_at = 0, losses = List<Loss>(), is_possible = true
  for index, record in @records {
    invariant is_possible == every i in 0..index { not @records[i].is_refused_by(description) }
    invariant losses == @losses_before(description, index)
    invariant index == @records.size or block.size <= @records[index].at
    invariant if index == 0 {
      block.is_empty() and last_at == 0
    } else {
      @is_reduced_to(block, description, index) and is_last_record(block, last_at)
    }

    kind = record.layout.kind
    known_at = finder.find(description, kind) else {
      losses.push(record.loss(none))
      if record.is_required_extension { is_possible = false }
      proof drop_a_record(self, description, block, index)
      continue
    }

    end = record.reduced_size(description.load_le32(known_at))
    proof room_is_found(description, kind, known_at)
    @list_fields_lost(edit losses, record, end)
    proof cutting_loses_the_same(self, record, room_for(description, kind))

    spec before = block
    at = block.size
    append_record(edit block, last_at, @bytes_of(record)[..end])
    proof keep_a_record(self, description, before, block, last_at, index)
    last_at = at
  }

  if not is_possible { return :impossible(losses) }
  if losses.is_empty() { :complete(block) } else { :lossy(block, losses) }
}

// A description's size is where one of the receiver's fields ends, so unlike the room in an offer,
// it's a safe place to cut unknown bytes.
fn PlacedRecord.reduced_size(self, room: RecordSize) -> RecordSize {
  claim if room >= @layout.size {
    result == min(room, @size)
  } else {
    result == @whole_fields_within(room)
  }

  if @layout.size <= room < @size { room } else { @whole_fields_within(room) }
}

// Adds a loss for each field that's set, and that a record cut at `end` leaves out. The unknown
// bytes that it leaves out count as one.
fn Message.list_fields_lost(self, edit losses: List<Loss>, record: PlacedRecord, end: RecordSize) {
  proved require @records.has(record)
  claim losses == old losses + @lost_by_cutting(record, end)

  if end >= max(record.size, record.layout.size) { return }
  for placed in record.layout.fields {
    if placed.end > end and not is_zeros(@block[record.at + placed.start..record.at + placed.end]) {
      losses.push(record.loss(placed.declared.name))
    }
  }

  first_cut = max(end, record.layout.size)
  if first_cut < record.size and not is_zeros(@bytes_of(record)[first_cut..]) {
    losses.push(Loss { ..record.loss(none), is_unknown_fields: true })
  }
}

fn PlacedRecord.loss(self, take field_name: Text?) -> Loss {
  Loss { kind: @layout.kind, record: @layout.name, field: field_name, need: @need() }
}

spec fn Reduction.block(self) -> [u8]? {
  match self {
    :complete(block) | :lossy(block, _) => block
    :impossible(_) => none
  }
}

spec fn Reduction.losses(self) -> [Loss] {
  match self {
    :complete(_) => []
    :lossy(_, losses) | :impossible(losses) => losses
  }
}

spec fn PlacedRecord.is_refused_by(self, description: [u8]) -> Bool {
  @is_required_extension and not has_kind(description, @layout.kind)
}

// The size that a description gives this kind of record, or 0 if it doesn't have the kind.
spec fn room_for(description: [u8], kind: Int) -> Int {
  opaque
  found = range_list(0, description.size)
    .first_where(at => is_record(description, at) and kind_at(description, at) == kind)
  if found is some(at) { size_at(description, at) } else { 0 }
}

// What the receiver won't see of the message's first `count` records.
spec fn Message.losses_before(self, description: [u8], count: Int) -> [Loss] {
  if not (0 < count <= @records.size) { return [] }
  record = @records[count - 1]
  layout = record.layout
  @losses_before(description, count - 1)
    + if has_kind(description, layout.kind) {
      @lost_by_cutting(record, room_for(description, layout.kind))
    } else {
      [Loss { kind: layout.kind, record: layout.name, field: none, need: record.need() }]
    }
}

// What's set in a record past its first `room` bytes: the named fields, and then the unknown ones.
spec fn Message.lost_by_cutting(self, record: PlacedRecord, room: Int) -> [Loss] {
  layout = record.layout
  unknown = Loss {
    kind: layout.kind,
    record: layout.name,
    field: none,
    need: record.need(),
    is_unknown_fields: true,
  }

  @fields_lost(record, room, layout.fields.size)
    + if @sets_unknown_from(record, room) { [unknown] } else { [] }
}

// Those of a record's first `count` fields that are set, and don't wholly fit in `room` bytes.
spec fn Message.fields_lost(self, record: PlacedRecord, room: Int, count: Int) -> [Loss] {
  claim if room >= record.layout.size { result.is_empty() }

  layout = record.layout
  if not (0 < count <= layout.fields.size) { return [] }
  placed = layout.fields[count - 1]
  @fields_lost(record, room, count - 1)
    + if placed.end > room and @is_set(record, placed) {
      [
        Loss {
          kind: layout.kind,
          record: layout.name,
          field: placed.declared.name,
          need: record.need(),
        },
      ]
    } else {
      []
    }
}

// The block is a well-formed chain of those of the message's first `count` records that the
// receiver knows, and of nothing else.
spec fn Message.is_reduced_to(self, block: [u8], description: [u8], count: Int) -> Bool {
  opaque
  is_well_formed(block)
    and kind_at(block, 0) == @records[0].layout.kind
    and every i, record in @records {
      has_kind(block, record.layout.kind)
        == (i < count and has_kind(description, record.layout.kind))
    }
    and every at: Int {
      if is_record(block, at) {
        any record in @records {
          @is_cut_copy(record, room_for(description, record.layout.kind), block, at)
        }
      }
    }
}

// The block has this record at `at`, with its flags and with just the fields that fit in `room`.
spec fn Message.is_cut_copy(self, record: PlacedRecord, room: Int, block: [u8], at: Int) -> Bool {
  16 <= room <= u32.max_value()
    and size_at(block, at) == record.reduced_size(room)
    and kind_at(block, at) == record.layout.kind
    and flags_at(block, at) == record.flags()
    and every i in at + 16..at + size_at(block, at) {
      block.get(i) == @block.get(record.at + i - at)
    }
}
