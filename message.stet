// A request or an answer that this side owns, and what's always true of its bytes.

part of paramblock

// A block that's being built, or that was taken over. Make it away from the audio thread. After
// that, looking at a field, setting one and sending the block don't allocate.
pub type Message {
  block: List<u8>,
  records: List<PlacedRecord>,

  // The index of each record that was taken over, by its kind. Any that were added come after them.
  taken_indexes: Map<u32, Size> = Map(),
}
  claim @records.size >= 1 and @records[0].at == 0 and not @records[0].is_required_extension
  claim every record in @records { record.end() <= @block.size and record.has_header_in(@block) }
  claim every record in @records {
    record.has_whole_fields() and record.has_clear_room_in(@block)
  }

  // The records and their room fill the block, in order, and each has its own kind.
  claim @records[@records.size - 1].end() == @block.size
  claim every record in @records { record.at <= u32.max_value() }
  claim every i in 1..@records.size { @records[i - 1].end() == @records[i].at }
  claim every i, record in @records {
    every j in 0..i {
      @records[j].end() <= record.at and @records[j].layout.kind != record.layout.kind
    }
  }

  claim are_indexed(@records, @taken_indexes)

spec fn are_indexed(records: [PlacedRecord], indexes: Map<u32, Size>) -> Bool {
  indexes.size <= records.size
    and every i in 0..indexes.size { indexes.has(records[i].layout.kind) }
    and every kind: u32 {
      if indexes.get(kind) is some(index) {
        index < records.size and records[index].layout.kind == kind
      }
    }
}

// The block to send.
pub fn Message.bytes(self) -> [u8] {
  claim result == @block and is_well_formed(result)
  claim every at: Int {
    is_record(result, at) == any record in @records { record.at == at }
  }

  claim never allocates

  proof message_is_a_chain(self)
  @block
}

proof fn message_is_a_chain(message: Message) {
  claim is_well_formed(message.block)
  claim every at: Int {
    is_record(message.block, at) == any record in message.records { record.at == at }
  }

  records_are(message.block, message.records.map(record => record.at))
}

// Whether a field has anything but its default.
spec fn Message.is_set(self, record: PlacedRecord, placed: PlacedField) -> Bool {
  any i in record.at + placed.start..record.at + placed.end { @block.get(i) != 0 }
}

// Whether any of a record's unknown bytes, from the offset `first` on, isn't zero.
spec fn Message.sets_unknown_from(self, record: PlacedRecord, first: Int) -> Bool {
  any i in record.at + max(first, record.layout.size)..record.at + record.size {
    @block.get(i) != 0
  }
}

// Whether every field that's set lies wholly within the record's first `room` bytes, where its
// unknown bytes count as one field.
spec fn Message.fits(self, record: PlacedRecord, room: Int) -> Bool {
  @known_fields_fit(record, room) and (record.size <= room or not @sets_unknown_from(record, 16))
}

spec fn Message.known_fields_fit(self, record: PlacedRecord, room: Int) -> Bool {
  every placed in record.layout.fields { placed.end <= room or not @is_set(record, placed) }
}

fn Message.bytes_of(self, record: PlacedRecord) -> [u8] {
  from self

  @block[record.at..record.at + record.size]
}
