// Writes the terms of a definition, as the JSON that a curator sends. The scenes in src/ use it
// too.
import json

pub fn author(name: Str) -> Text { json.object().put("author", name).finish() }
pub fn feed(id: Str) -> Text { json.object().put("feed", id).finish() }
pub fn any_of(parts: [Text]) -> Text { "\{\"any_of\":[{parts.join(",")}]}" }
pub fn all_of(parts: [Text]) -> Text { "\{\"all_of\":[{parts.join(",")}]}" }

pub fn at_least(count: Int, parts: [Text]) -> Text {
  "\{\"at_least\":\{\"count\":{count},\"of\":[{parts.join(",")}]}}"
}

pub fn minus(from: Str, without: Str) -> Text {
  "\{\"minus\":\{\"from\":{from},\"without\":{without}}}"
}

pub fn tagged(tag: Str, of: Str) -> Text { "\{\"tagged\":\{\"tag\":\"{tag}\",\"of\":{of}}}" }
pub fn delay(seconds: Int, of: Str) -> Text { "\{\"delay\":\{\"seconds\":{seconds},\"of\":{of}}}" }
pub fn newest(of: Str) -> Text { "\{\"newest\":{of}}" }

// Any of these many delays of a term, which are from a second upward.
pub fn staggered(count: Int, of: Str) -> Text {
  any_of(List.filled_by(count, number => delay(number + 1, of)))
}
