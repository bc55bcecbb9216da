// One version of an add-on.
import ./names { AddonId, Name }
import ./timeline { Timeline }

pub type ReleaseId = Text

const version_bytes =
  ascii_set_where(byte => byte.is_digit() or byte.is_letter() or byte is '.' | '-' | '+' | '_')

pub type Version = Text
  where 1 <= it.size <= 40 and it.bytes.all(byte => version_bytes.has(byte)),
    "must have 1 to 40 letters, digits, dots, -, + and _"

pub type Tags = List<Name> where it.size <= 10

// Any link that's saved. An older one may not be a `GoodLink`.
pub type Link = Text
  where it.size <= 500 and it.starts_with("https://"),
    "must start with https://, and have at most 500 bytes"

pub type GoodLink = Link
  where can_be_followed(it), "must have a host after https://, and no space or control character"

fn can_be_followed(link: Str) -> Bool {
  first = link.strip_prefix("https://")?.get(0) else return false
  first is not '/' | '?' | '#' and link.bytes.all(byte => byte > ' ' and byte != 0x7f)
}

pub type Notes = Text where it.size <= 2_000

pub data Release {
  author: Name,
  addon: Name,
  version: Version,
  tags: Tags = [],
  url: Link? = none,
  notes: Notes = "",
  posted_at: Moment,
  withdrawn_at: Moment? = none,

  // Whether it has its key in the index of withdrawals from the start, so that withdrawing it needs
  // no more room. Those that older builds saved don't, or a store that they filled wouldn't fit.
  holds_room: Bool = false,
}

pub fn Release.addon_id(self) -> AddonId { AddonId { author: @author, name: @addon } }

pub fn Release.published(self) -> Timeline {
  claim every time: Moment { result.covers(time) == @is_out(time) }

  posted = timeline.starting(@posted_at)
  posted.ended_at(@withdrawn_at else return posted)
}

pub spec fn Release.is_out(self, time: Moment) -> Bool {
  @posted_at <= time < timeline.end_of_time and not @is_withdrawn_by(time)
}

pub spec fn Release.is_withdrawn_by(self, time: Moment) -> Bool {
  @withdrawn_at is some(withdrawn_at) and withdrawn_at <= time
}
