# Feeds made from other feeds

This is an HTTP service for people who curate add-ons for a game, and who rely on each other's picks.
Authors post releases. A curator defines a feed by picking releases, or by combining and filtering other
feeds. Subscribers get one inbox without duplicates, and anyone can ask why a release is present or
missing. NOTES.md has the rules that must always hold, the quotas and the finer points.

## Run it

    stet build
    tmp/main

The server listens on http://127.0.0.1:8080, and saves its data in the folder data/. Set `HOST`, `PORT`
or `DATA` to change those.

With a new server running, paste this into another shell. Ann posts a release and picks it, and it
reaches her inbox through a feed that waits five seconds.

    url=127.0.0.1:8080
    field() { sed -E "s/.*\"$1\":\"([^\"]*)\".*/\1/"; }
    ann="Authorization: Bearer $(curl -s $url/join --json '{"name":"ann","password":"a long password"}' | field token)"

    id=$(curl -s $url/releases -H "$ann" --json '{"addon":"rails","version":"1.0","tags":["trains"]}' | field id)
    curl -X PUT $url/feeds/ann/best -H "$ann" --json '{"definition":"picks"}'
    curl -X PUT $url/feeds/ann/settled -H "$ann" --json '{"definition":{"delay":{"seconds":5,"of":{"feed":"ann/best"}}}}'
    curl -X PUT $url/subscriptions/ann/settled -H "$ann"
    curl -X PUT $url/feeds/ann/best/picks/$id -H "$ann"

    curl $url/inbox/why/$id -H "$ann"    # it's missing, and has to wait until `arrives_at`
    sleep 5; curl $url/inbox -H "$ann"   # it's there

    # Pick the whole add-on, and keep only its newest version
    curl -X PUT $url/feeds/ann/best/addons/ann/rails -H "$ann"
    curl -X PUT $url/feeds/ann/latest -H "$ann" --json '{"definition":{"newest":{"feed":"ann/best"}}}'
    curl $url/releases -H "$ann" --json '{"addon":"rails","version":"1.1"}'
    curl $url/feeds/ann/latest/entries   # just 1.1
    curl $url/feeds/ann/latest/why/$id   # 1.0 is `superseded_by` it

    # Correct a release's tags
    curl -X PUT $url/releases/$id/tags -H "$ann" --json '{"tags":["trains","maps"]}'

    # This is refused: ann/best -> ann/settled -> ann/best
    curl -X PUT $url/feeds/ann/best -H "$ann" --json '{"definition":{"feed":"ann/settled"}}'

## Definitions

A definition is one of these terms, where each `D` is another.

| Term | It has |
|-|-|
| `"picks"` | the releases that the curator has picked for this feed, and every release of the add-ons that they have |
| `{"author": "ann"}` | that author's releases |
| `{"feed": "ann/best"}` | what that feed has |
| `{"any_of": [D, …]}`, `{"all_of": [D, …]}` | what any of them has, or all of them |
| `{"at_least": {"count": 2, "of": [D, …]}}` | what that many of them have |
| `{"minus": {"from": D, "without": D}}` | what the first has and the second doesn't |
| `{"tagged": {"tag": "trains", "of": D}}` | those of its releases that have the tag |
| `{"delay": {"seconds": 604800, "of": D}}` | what it has had for that long, without a break. Only additions wait, and a release that leaves it leaves at once |
| `{"newest": D}` | just the newest release of each add-on, among those that it has |

So "anything chosen by two of these three, minus that one, after a week's delay" is:

    {"delay": {"seconds": 604800, "of": {"minus": {
      "from": {"at_least": {"count": 2, "of": [
        {"feed": "ann/picks"}, {"feed": "bo/picks"}, {"feed": "cy/picks"}]}},
      "without": {"feed": "di/picks"}}}}}

An add-on is an author and a name, so ed/rails and flo/rails are different. While one is picked,
`"picks"` has each of its releases that isn't withdrawn, from the later of the pick and the post.

A correction of tags counts from when it's made, and every feed and inbox follows at once. So a release
that's given a tag arrives in a `tagged` term then, and a delay around that term starts then. A tag that
it keeps has no break.

### Names and versions

The name of a member, a feed, an add-on or a tag has 1 to 40 of a-z, 0-9, `-` and `_`. A version has 1
to 40 of A-Z, a-z, 0-9, `.`, `-`, `+` and `_`. Versions are put in order like this:

1. Take the whole numbers, separated by dots, that each version begins with, after an optional `v` or
   `V`. A version without any counts as plain `0`.
2. Compare them from the left, by value, however long, with missing ones as 0.
3. If they tie, a version with `-` straight after those numbers is older than one without.
4. If they still tie, the later post is newer.

So `nightly`, `1.9`, `1.9.5`, `1.10`, `v2.0-rc1` and `2.0` go from older to newer. Of `2.0-rc1` and
`2.0-rc2`, or of `2.0` and `2.0.0+fix`, the newer is whichever was posted later.

When the newest leaves `D`, the next newest takes its place at that moment, and begins a new stay. So
the newest of a delay keeps the old version until the new one has waited, while a delay of the newest
has neither during the wait.

## Routes

Those marked * need `Authorization: Bearer TOKEN`.

| Route | What it does |
|-|-|
| `POST /join`, `POST /login`, `POST /logout`* | The first two take `name` and `password`, and give a `token` |
| `POST /releases`* | Takes `addon` and `version`, and optionally `tags`, `url` and `notes` |
| `PUT /releases/:id/tags`* | Replaces its `tags`, and gives the release. Anyone but its author gets 403 `not_yours`, a withdrawn release gets 409 `withdrawn`, and a 21st change gets 409 `quota`. The list that it already has isn't a change |
| `POST /releases/:id/withdraw`* | Takes it out of every feed, for good |
| `GET /releases?author=`, `GET /releases/:id` | Lists releases, with the latest first, or gives one |
| `PUT /feeds/:curator/:name`* | Makes or replaces a feed, from a `definition` and an optional `description`. A loop gets 409 `loop`, with the path in `feeds` |
| `DELETE /feeds/:curator/:name`* | Deletes a feed. While other feeds name it, whoever owns them, this gets 409 `in_use`, with those in `feeds` |
| `GET /feeds?curator=`, `GET /feeds/:curator/:name` | Lists feeds, or gives one with its definition |
| `PUT`* or `DELETE`* `/feeds/:curator/:name/picks/:release` | Picks a release, or takes the pick back |
| `GET /feeds/:curator/:name/picks` | Lists the releases that are picked one by one, even withdrawn ones. The latest post is first, whenever it was picked |
| `PUT`* or `DELETE`* `/feeds/:curator/:name/addons/:author/:addon` | Picks an add-on, or takes the pick back |
| `GET /feeds/:curator/:name/addons` | Lists the picked `addons`, each with `author`, `addon` and `since`, by author and then by add-on |
| `PUT`* or `DELETE`* `/subscriptions/:curator/:name`, `GET /subscriptions`* | Subscribes to a feed, drops it, or lists your subscriptions |
| `GET /feeds/:curator/:name/entries`, `GET /inbox`* | Lists entries, with the latest arrival first. Each has `release`, `since` and `supplied_by` |
| `GET /feeds/:curator/:name/why/:release`, `GET /inbox/why/:release`* | Gives `present` and `because`, `arrives_at` and `leaves_at` if a delay will change that, and in `feeds` a reason for each term of each feed involved. If a newer version wins a `newest` term, its reason has that one's id in `superseded_by` |
| `GET /healthz` | Says whether the server is ready |

Lists of releases, feeds, picks, add-ons and entries take `limit` (50, or up to 200) and `from`, which
is the previous page's `next`. An error is `{"error": CODE, "message": TEXT}`. A write may have an
`Idempotency-Key` header, and a repeat of it within a day gets the first reply, even after a restart.

### Paging a feed's entries or an inbox

If you follow `next` to the end without a refusal, you've seen each release that was there throughout,
once. A later page gets **409 `stale`** in two cases, and you then start again from the first page.

- **The list isn't made from the same feeds as the page before.** A feed's entries are made from just
  that feed, and an inbox from the feeds that you subscribe to and that exist. Only the feeds at the
  two moments count. So a new subscription makes a `next` stale, and dropping it makes that `next` work
  again. A feed's `next` is stale for any other feed, but works in an inbox of just that feed.
- **A feed that the list draws on, however far upstream, has been made or redefined since that page.**
  That's so even if its definition has been put back. Saving the same definition again, with or without
  a new description, doesn't redefine it.

Posts, picks, corrections, withdrawals, other feeds, other people's subscriptions and restarts never
make a page stale. A later page of a deleted feed's entries gets 404.

## Limits

### Memory

The server needs at least **64 MB** (`STET_MEMORY=64M`). A change that adds data gets 507 once the
store is full, which is at three quarters of the memory, and logging in still works then. Background
work that would add data waits for room, and reads meanwhile work it out in what memory is left.

With 112 MB or more, the library keeps memory for checking a password. With less, the store counts as
full 14 MB sooner, to leave room for that. Sessions, and the replies that are kept for each
`Idempotency-Key`, can still use that room up, and logging in then gets 503. Starting the server with
112 MB mends that.

### Reads

A read of entries or of an explanation may take **4 seconds of CPU time**, in the 256 MiB that any
request may use, or less if the store leaves less. Past that it gets 503 `too_expensive`, within 10
seconds on an idle server. Its `feeds` names one feed: the one that was read, or for an inbox the
subscription to blame, even if the cost is upstream of it. To find that, the subscriptions are read one
at a time for a few seconds, the likeliest first. It's the first that's too much alone, or else the
costliest of those that there was time to try.

A feed that's too costly can't be read, and nor can the feeds and inboxes that depend on it. So one
curator can break a subscriber's whole inbox. Ordinary feeds can add up to too much as well. An inbox
of 200 `newest` feeds with 500 versions each may be refused a page of 200, with one of them blamed,
though a page of 50 works.

If an add-on has too many versions for one change to work out under a `newest` term, or the store is
full, each read works them out. It gets 503 `too_expensive` if too little memory is left for that.

A read's cost goes by its own feeds and what they draw on. Strangers can still keep the background
busy, so that what it has yet to save for those feeds is worked out by each read for longer.

### Changes

The store makes one change at a time. Posts, corrections and picks go to it eight at once, and
definitions and deletions one at once, with members taking turns. One that gets no turn in 30 seconds
gets 503. A withdrawal, taking a pick back or a subscription waits only for those that have begun, and
for a step of the background's work.

The search for a loop has about a second. So a definition with about 10,000 densely linked feeds
upstream, depending on the machine, may be refused with 422.

## Upgrading

This build opens the data of any older one. Don't go back to an older build afterwards, since it may
refuse the newer data or list withdrawn releases. A `next` from a build that had no `stale` refusals is
always stale. If an older build had filled a store of less than 112 MB, logging in can get 503 until the
server is started with 112 MB.

## What's proved, and what's only tested

To check it all, run `stet prove --thorough` and then `stet test --thorough --scripts`.

The main rule is that a feed always equals what its definition would produce from scratch. Parts of that
are proved, and the whole is only tested. The proofs trust the library's sign-in and store. None says
that work ends in time or has room, so a request that they allow may still be refused for cost.

### Proved

- **Definitions.** Given the histories of an add-on's releases, from the newest version, each term has
  just what the table above says, at every moment. So `"picks"` has all of a picked add-on's releases but
  the withdrawn ones, and a `newest` term has exactly one release of each add-on that its part has.
- **Saved entries.** Each is worked out from the right facts: the release, its corrections, its picks,
  its add-on's picks, and the saved entries of the feeds that the definition names. A `newest` term
  gets those for every version of the add-on.
- **Passing changes on.** Once an entry is known to be out of date, it's either put right or left as
  work for the background, and so are the entries that read it.
- **Withdrawals.** No page of a feed or an inbox has a withdrawn release, and no explanation says that
  it's present or will arrive. A withdrawal leaves the time before it alone. It affects no other
  release, except that add-on's other versions where there's a `newest` term.
- **Correcting tags.** The step that makes an author's correction refuses only an unknown release, a
  withdrawn one or a 21st change, and always refuses those. Otherwise the release gets the list, and
  keeps its other fields. A refusal, or the list that it already has, changes nothing.
- **Corrections in feeds.** A correction leaves the time before it alone, and makes no break in a tag
  that's in both lists. It can only affect feeds that have a `tagged` term and draw on the release, and
  the feeds made from those. The search for the first kind misses none, even if it goes on in the
  background.
- **Loops.** The search finds a loop exactly when a definition would make one, and no route or job
  saves one. The loop that it gives begins and ends with the feed, and each feed in it would read the
  next.
- **Time.** The saved time never goes back, and no withdrawal is dated after it. Each date that's given
  out for a change is later than the last.
- **Inboxes.** No one page of a feed or an inbox has a release twice. Merging some feeds keeps a release
  exactly while one of them has it and it isn't withdrawn.
- **Explanations.** Given the right facts, each term's `present` is what that term means, and its
  `parts` follow the terms inside it, in order. A `newest` term has `superseded_by` exactly when it
  passed over the release for another, and names that one. The whole answer is `present` exactly when
  `supplied_by` names a feed, and its `arrives_at` and `leaves_at` are in the future.
- **Blame.** A read that's refused as `too_expensive` names exactly one of the feeds that were to be
  read.
- **Ownership.** No route or job changes another member's name, releases, feeds, picks or
  subscriptions. A release only changes in its tags, or by being withdrawn for good. Each change of
  tags is recorded once, with its time.

### Checked on every change

A change is refused if it would make a feed depend on itself, or leave a definition that names a feed
which doesn't exist.

### Only tested

- **Whole answers.** Feeds, inboxes and explanations equal what the definitions produce from scratch,
  with the right suppliers and times. They're compared with a plain model through random histories, with
  and without background work left over. That covers which of two versions is the newer, and finding the
  entries that a post, a pick, a correction or a new definition puts out of date.
- **The routes.** They hand the proved steps what was sent, with the right dates, and reply with what
  those give, such as a corrected release or a loop. An inbox merges just the feeds that you subscribe
  to, and nobody else can tell which those are.
- **Explanations.** The whole answer agrees with its terms, and with the feed or the inbox. Its wording
  is tested too.
- **Paging.** Pages miss nothing and repeat nothing as things change between them, and a page is only
  stale when it may be.
- **The clock.** Delays stand still when the clock is set back, also across a restart.
- **Limits on input.** The other quotas hold, as do the rules for names, versions and links, and the
  limit on what's saved for each curator.
- **Crashes and races.** Acknowledged changes survive crashes and disk faults, and changes that are made
  at the same time are safe.
- **A full store.** You can still log in, withdraw a release or take a pick back. Feeds follow at once,
  with older versions coming in, and that survives a kill.
- **Costly reads.** A read that costs too much is refused in time, the right feed is blamed, and no feed
  is left out instead. One that's merely slow is answered. A page takes time in proportion to the saved
  stays in its feeds.
- **Strangers.** Their feeds can't stop an author from posting or correcting, and their costly changes
  don't hold up taking things out. Changes to their releases don't make your reads cost more.
- **Size.** The built server copes with a million entries, a chain of 2,000 feeds, 5,000 versions of an
  add-on, and a member who tries to fill its memory.
