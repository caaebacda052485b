// Cutting a request down to what an older receiver understands.

part of paramblock

// The block is inside the case, so that a sender can't send it without seeing whether it's lossy.
pub type Reduction =
  | complete(List<u8>)
  | lossy(List<u8>, List<Loss>)
  | impossible(List<Loss>)  // The receiver doesn't know a required extension.

// Something that was asked for and that the receiver won't see: a field that was set, or with no
// `field`, a whole extension. `need` is the record's, and a first record counts as required.
pub data Loss { kind: u32, record: Text, field: Text?, need: Need }

Loss is Shown {
  fn text(self) -> Text {
    if @field is some(name) { "{@record}.{name}" } else { "{@record} ({@need.name} extension)" }
  }
}

// Works out what to send to the receiver whose `Schema.blank()` is `description`. Each record keeps
// the whole fields that the receiver knows. Losses are listed in the message's order.
pub fn Message.reduce_for(self, description: [u8]) -> Reduction fails Refusal {
  claim succeeds == @accepts_offer(description)

  // A required extension is never dropped, and nothing else makes a request impossible.
  claim if succeeds {
    (result is :impossible(_)) == any record in @records { record.is_refused_by(description) }
  }

  @check_offer(description)

  var block = List<u8>(), last_at = 0, losses = List<Loss>(), is_possible = true
  for index, record in @records {
    invariant is_possible == every i in 0..index { not @records[i].is_refused_by(description) }

    known_at = find_record(description, record.layout.kind) else {
      losses.push(record.loss(none))
      if record.need == :required { is_possible = false }
      continue
    }

    bytes = @bytes_of(record)
    end = record.layout.whole_fields_within(description.load_le32(known_at))
    record.list_fields_lost(edit losses, bytes, end)

    at = block.size
    block.extend(bytes[..end])
    block.store_le32(at, u32(end))
    block.store_le32(last_at + link_offset, u32(at))
    block.store_le32(at + link_offset, 0)
    last_at = at
  }

  if not is_possible { return :impossible(losses) }
  if losses.is_empty() { :complete(block) } else { :lossy(block, losses) }
}

spec fn PlacedRecord.is_refused_by(self, description: [u8]) -> Bool {
  @need == :required and not has_kind(description, @layout.kind)
}

// Adds a loss for each field that's set in `bytes`, and that a record cut at `end` leaves out.
fn PlacedRecord.list_fields_lost(self, edit losses: List<Loss>, bytes: [u8], end: RecordSize) {
  for placed in @layout.fields {
    if placed.end > end and not is_zeros(bytes[placed.start..placed.end]) {
      losses.push(@loss(placed.declared.name))
    }
  }
}

fn PlacedRecord.loss(self, take field_name: Text?) -> Loss {
  Loss { kind: @layout.kind, record: @layout.name, field: field_name, need: @need }
}
