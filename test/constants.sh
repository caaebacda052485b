#!/bin/sh
# Declares fields of a user's own type in constants, which the compiler works out.
set -eu

mkdir -p tmp
folder=$(mktemp -d tmp/constants_XXXXXX)
trap 'rm -r "$folder"' EXIT

# Builds a program whose mode reads `number` as $1, and whose field has the default $2.
build() {
  cat > "$folder/main.stet" <<END
import paramblock { Layout, Value, field }

data Mode { number: u8 }

Mode is Value {
  width = 1
  zero = Mode { number: 0 }
  fn type_name() -> Text { "Mode" }

  fn decode(bytes: [u8], default: Mode) -> Mode {
    number = bytes[0] ^ default.number
    Mode { number: $1 }
  }

  fn encode(self, default: Mode, edit bytes: [u8]) { bytes[0] = @number ^ default.number }
}

const mono = Mode { number: 0 }
const routing = Layout(7, "routing", [field("mode", $2)])

fn main() { Console.print("{routing.size}") }
END
  stet build "$folder/main.stet" --dev -o "$folder/main" > "$folder/log" 2>&1
}

fail() {
  cat "$folder/log"
  echo "$1"
  exit 1
}

expect_built() { build "$1" "$2" || fail "the build stopped for $2"; }

expect_stopped() {
  if build "$1" "$2"; then fail "the build didn't stop for $1"; fi
  grep -q "const-not-computable.*$3" "$folder/log" || fail "the build stopped for another reason"
}

expect_built 'number' 'mono'
expect_stopped 'if number > 2 { panic("no such mode") } else { number }' 'mono' 'no such mode'
expect_stopped 'if number > 2 { 0 } else { number }' 'mono' 'patterns of bytes'

# Trying every item of this would take more steps than the compiler allows a constant.
expect_built 'number' '[[mono; 2]; 100_000]'
