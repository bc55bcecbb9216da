// The names that appear in paths and in definitions.

const name_bytes = ascii_set("abcdefghijklmnopqrstuvwxyz0123456789-_")

// A name has one spelling, so no member can pass for another by case or by a look-alike script.
pub type Name = Text where is_name(it), "must have 1 to 40 of a-z, 0-9, - and _"

fn is_name(text: Str) -> Bool {
  1 <= text.size <= 40 and text.bytes.all(byte => name_bytes.has(byte))
}

expect is_name("rail-fan_2") and is_name("a".repeat(40))
expect not is_name(each("", "Ann", "a/b", "a b", "..", "аnn", "a".repeat(41)))

pub const first: Name = "-"
pub const last: Name = "z".repeat(40)

test "every name is from first to last" (name: Name) { expect first <= name <= last }

// A feed is written as its curator's name and its own, as in "ann/trains".
pub data FeedId { curator: Name, name: Name }

pub FeedId is Ordered

pub FeedId is Shown {
  fn text(self) -> Text { "{@curator}/{@name}" }
}

pub FeedId is FromText {
  misfit = "must be a curator's name, a slash and a feed's name"

  fn read(text: Str) -> FeedId? {
    (curator, name) = text.cut('/')
    FeedId { curator: try Name.of(curator), name: try Name.of(try name) }
  }
}

expect FeedId.read("ann/trains") == FeedId { curator: "ann", name: "trains" }
expect FeedId.read(each("ann", "ann/", "/trains", "ann/trains/old")) is none

// Two authors' add-ons are different, even if they have the same name.
pub data AddonId { author: Name, name: Name }

pub AddonId is Ordered
