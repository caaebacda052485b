// From a record's bytes to its fields.

part of paramblock

proof fn fits_if_rest_is_zeros(message: Message, record: PlacedRecord, room: Int) {
  require message.records.has(record), 16 <= room <= u32.max_value()
  claim message.fits(record, room)
    == every i in record.at + record.whole_fields_within(room)..record.at + record.size {
      message.block[i] == 0
    }

  known_fit_if_rest_is_zeros(message, record, room)
}

proof fn known_fit_if_rest_is_zeros(message: Message, record: PlacedRecord, room: Int) {
  require message.records.has(record), 16 <= room <= u32.max_value()
  claim message.known_fields_fit(record, room)
    == every i in record.at + record.layout.whole_fields_within(room)
        ..record.at + record.layout.size {
          message.block[i] == 0
        }

  fields_leave_no_gap(record.layout, record.at, record.layout.fields.size)
}

proof fn fields_leave_no_gap(layout: Layout, at: Size, count: Int) {
  require 0 <= count <= layout.fields.size
  decreases count
  claim every i in at + 16..at + start_after(layout.fields, count) {
    any placed in layout.fields { at + placed.start <= i < at + placed.end }
  }

  if count > 0 { fields_leave_no_gap(layout, at, count - 1) }
}
