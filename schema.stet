// The layouts that one side knows, and the blank block that describes them.

part of paramblock

// All that a receiver understands of one call: its first record, and its extensions.
pub type Schema { root: Layout, extensions: List<Layout> }
  claim are_distinct(@root, @extensions)

spec fn are_distinct(root: Layout, extensions: [Layout]) -> Bool {
  every i, layout in extensions {
    layout.kind != root.kind and every j in 0..i { extensions[j].kind != layout.kind }
  }
}

// Two of a schema's layouts have this kind. In a `const`, that stops the build.
pub data RepeatedKind { kind: u32 }

RepeatedKind is Shown {
  fn text(self) -> Text { "two layouts have kind {@kind}" }
}

pub fn Schema.new(root: Layout, extensions: [Layout] = []) -> Schema fails RepeatedKind {
  claim succeeds == are_distinct(root, extensions)
  claim if succeeds { result.root == root and result.extensions == extensions }

  var kinds = Set.of([root.kind])
  for count, layout in extensions {
    invariant every kind: u32 {
      kinds.has(kind) == (kind == root.kind or any i in 0..count { extensions[i].kind == kind })
    }

    if kinds.has(layout.kind) { fail RepeatedKind { kind: layout.kind } }
    kinds.add(layout.kind)
  }

  Schema { root, extensions: copy extensions }
}

fn Schema.layout_of(self, kind: u32) -> read Layout? {
  claim (result is not none)
    == (kind == @root.kind or @extensions.any(layout => layout.kind == kind))
  claim if result is some(layout) {
    layout.kind == kind and (layout == @root or @extensions.has(layout))
  }

  if kind == @root.kind { return @root }
  @extensions.first_where(layout => layout.kind == kind)
}

// A block with each of the schema's records at its full size, and nothing set. It serves both as
// the space to offer for a reply, and as a description of what this side understands.
pub fn Schema.blank(self) -> List<u8> {
  claim @is_described_by(result)
  claim every at: Int {
    if is_record(result, at) {
      every i in at + 16..at + size_at(result, at) { result[i] == 0 }
    }
  }

  var message = Message(@root)
  for count, layout in @extensions {
    invariant message.records.size == count + 1 and message.records[0].layout == @root
    invariant every i in 1..=count {
      message.records[i].layout == @extensions[i - 1]
        and not message.records[i].is_required_extension
    }

    invariant every record in message.records {
      record.size == record.layout.size
        and every i in record.at + 16..record.end() { message.block[i] == 0 }
    }

    message.add(layout, :optional)
  }

  proof message_is_a_chain(message)
  take message.block
}

// The block has an optional record of the full size for each layout, and no others.
spec fn Schema.is_described_by(self, block: [u8]) -> Bool {
  is_well_formed(block)
    and kind_at(block, 0) == @root.kind
    and every layout in @extensions { has_kind(block, layout.kind) }
    and every at: Int {
      if is_record(block, at) {
        @layout_of(u32(kind_at(block, at))) is some(layout)
          and size_at(block, at) == layout.size
          and flags_at(block, at) == 0
      }
    }
}
