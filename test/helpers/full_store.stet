// Fills the store of a server that has little memory.
import json
import tasks
import web
import ./check { check }
import ./members { Member, join }

// The longest list of tags, which has none in common with another round's.
pub fn longest_tags(round: Int) -> List<Text> {
  List.filled_by(10, at => "{round}-{at}-".pad_end(40, 'x'))
}

// Returns false if there's no room for it.
fn try_post(member: Member, version: Int) -> Bool {
  body =
    json.object().put("addon", "filler").put("version", "{version}").put("notes", "n".repeat(2_000))
  sent = member.api.send("/releases", web.Request { method: "POST", body: :json(body.finish()) })
  check(sent.status() is some(201) | some(507), "a release is posted, or there's no room")
  sent.status() == some(201)
}

// Posts until there's no room, and returns how many releases that took.
fn post_until_refused(member: Member, first: Int) -> Int {
  var count = 0
  while try_post(member, first + count) { count += 1 }
  count
}

pub fn fill_the_store() { post_until_full(join_fillers()) }

// Their quotas are enough to fill 112 MB.
pub fn join_fillers() -> List<Member> { List.filled_by(9, number => join("filler{number}")) }

// The server may free some memory soon after it first refuses, so this goes on until it stays full.
pub fn post_until_full(fillers: [Member]) {
  _ = tasks.map(fillers[1..], filler => post_until_refused(filler, 0))
  var posted = 0
  loop {
    _ = tasks.sleep(1s)
    more = post_until_refused(fillers[0], posted)
    if more == 0 { return }
    posted += more
  }
}
