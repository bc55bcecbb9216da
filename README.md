# Feeds made from other feeds

An HTTP service where curators of game add-ons build feeds from each other's feeds. Authors post
releases, curators pick those or whole add-ons and combine feeds, and subscribers get one inbox. Anyone
can ask why a release is present or missing. NOTES.md has the rules that the spec left open.

    stet build    # writes tmp/main
    tmp/main      # serves http://127.0.0.1:8080, and saves in data/. Set HOST, PORT or DATA to change those.

## Try it

    url=127.0.0.1:8080
    field() { sed -E "s/.*\"$1\":\"([^\"]*)\".*/\1/"; }
    ann="Authorization: Bearer $(curl -s $url/join --json '{"name":"ann","password":"a long password"}' | field token)"

    id=$(curl -s $url/releases -H "$ann" --json '{"addon":"rails","version":"1.0","tags":["trains"]}' | field id)
    curl -X PUT $url/feeds/ann/best -H "$ann" --json '{"definition":"picks"}'
    curl -X PUT $url/feeds/ann/settled -H "$ann" --json '{"definition":{"delay":{"seconds":5,"of":{"feed":"ann/best"}}}}'
    curl -X PUT $url/subscriptions/ann/settled -H "$ann"
    curl -X PUT $url/feeds/ann/best/picks/$id -H "$ann"

    curl $url/inbox/why/$id -H "$ann"    # it's missing, and has to wait until `arrives_at`
    sleep 5; curl $url/inbox -H "$ann"   # it's there

    # Pick the whole add-on, and keep only its newest version
    curl -X PUT $url/feeds/ann/best/addons/ann/rails -H "$ann"
    curl -X PUT $url/feeds/ann/latest -H "$ann" --json '{"definition":{"newest":{"feed":"ann/best"}}}'
    curl $url/releases -H "$ann" --json '{"addon":"rails","version":"1.1"}'
    curl $url/feeds/ann/latest/entries   # just 1.1
    curl $url/feeds/ann/latest/why/$id   # 1.0 is `superseded_by` it

    # Correct a release's tags
    curl -X PUT $url/releases/$id/tags -H "$ann" --json '{"tags":["trains","maps"]}'

    # This is refused: ann/best -> ann/settled -> ann/best
    curl -X PUT $url/feeds/ann/best -H "$ann" --json '{"definition":{"feed":"ann/settled"}}'

## Definitions

A definition is one of these terms, where each `D` is another.

| Term | It has |
|-|-|
| `"picks"` | the releases that the curator has picked for this feed, and every release of the add-ons that they have |
| `{"author": "ann"}` | that author's releases |
| `{"feed": "ann/best"}` | what that feed has |
| `{"any_of": [D, …]}`, `{"all_of": [D, …]}` | what any of them has, or all of them |
| `{"at_least": {"count": 2, "of": [D, …]}}` | what that many of them have |
| `{"minus": {"from": D, "without": D}}` | what the first has and the second doesn't |
| `{"tagged": {"tag": "trains", "of": D}}` | those of its releases that have the tag |
| `{"delay": {"seconds": 604800, "of": D}}` | what it has had for that long, without a break. Only additions wait, and a release that leaves it leaves at once |
| `{"newest": D}` | just the newest release of each add-on, among those that it has |

So "anything chosen by two of these three, minus that one, after a week's delay" is:

    {"delay": {"seconds": 604800, "of": {"minus": {
      "from": {"at_least": {"count": 2, "of": [
        {"feed": "ann/picks"}, {"feed": "bo/picks"}, {"feed": "cy/picks"}]}},
      "without": {"feed": "di/picks"}}}}}

An add-on is an author and a name, so ed/rails and flo/rails are different. While one is picked,
`"picks"` has each of its releases that isn't withdrawn, from the later of the pick and the post.

A correction of tags counts from when it's made. So a release that's given a tag arrives in a `tagged`
term then, and a delay around that term starts then. A tag that it keeps has no break.

### Names and versions

The name of a member, a feed, an add-on or a tag has 1 to 40 of a-z, 0-9, `-` and `_`. A version has 1
to 40 of A-Z, a-z, 0-9, `.`, `-`, `+` and `_`. Versions are put in order like this:

1. Take the whole numbers, separated by dots, that each version begins with, after an optional `v` or
   `V`. A version without any counts as plain `0`.
2. Compare them from the left, by value, however long, with missing ones as 0.
3. If they tie, a version with `-` straight after those numbers is older than one without.
4. If they still tie, the later post is newer.

So `nightly`, `1.9`, `1.9.5`, `1.10`, `v2.0-rc1` and `2.0` go from older to newer. Of `2.0-rc1` and
`2.0-rc2`, or of `2.0` and `2.0.0+fix`, the newer is whichever was posted later.

When the newest leaves `D`, the next newest takes its place at that moment, and begins a new stay. So
the newest of a delay keeps the old version until the new one has waited, while a delay of the newest
has neither during the wait.

## Routes

Those marked * need `Authorization: Bearer TOKEN`.

| Route | |
|-|-|
| `POST /join`, `POST /login`, `POST /logout`* | The first two take `name` and `password`, and give a `token` |
| `POST /releases`* | Takes `addon` and `version`, and optionally `tags`, `url` and `notes` |
| `PUT /releases/:id/tags`* | Replaces its `tags`, and gives the release. Anyone but its author gets 403 `not_yours`, a withdrawn release gets 409 `withdrawn`, and a 21st change gets 409 `quota`. The list that it already has isn't a change |
| `POST /releases/:id/withdraw`* | Takes it out of every feed, for good |
| `GET /releases?author=`, `GET /releases/:id` | |
| `PUT /feeds/:curator/:name`* | Makes or replaces a feed, from a `definition` and an optional `description`. A loop gets 409 `loop`, with the path in `feeds` |
| `DELETE /feeds/:curator/:name`* | Deletes a feed. While other feeds name it, whoever owns them, this gets 409 `in_use`, with those in `feeds` |
| `GET /feeds?curator=`, `GET /feeds/:curator/:name` | |
| `PUT`* or `DELETE`* `/feeds/:curator/:name/picks/:release` | Picks a release, or takes the pick back |
| `GET /feeds/:curator/:name/picks` | Lists the releases that are picked one by one, even withdrawn ones. The latest post is first, whenever it was picked |
| `PUT`* or `DELETE`* `/feeds/:curator/:name/addons/:author/:addon` | Picks an add-on, or takes the pick back |
| `GET /feeds/:curator/:name/addons` | The picked `addons`, each with `author`, `addon` and `since`, by author and then by add-on |
| `PUT`* or `DELETE`* `/subscriptions/:curator/:name`, `GET /subscriptions`* | |
| `GET /feeds/:curator/:name/entries`, `GET /inbox`* | The latest arrival is first. Each has `release`, `since` and `supplied_by` |
| `GET /feeds/:curator/:name/why/:release`, `GET /inbox/why/:release`* | Gives `present` and `because`, `arrives_at` and `leaves_at` if a delay will change that, and in `feeds` a reason for each term of each feed involved. If a newer version wins a `newest` term, its reason has that one's id in `superseded_by` |
| `GET /healthz` | |

Lists of releases, feeds, picks, add-ons and entries take `limit` (50, or up to 200) and `from`, which
is the previous page's `next`. An error is `{"error": CODE, "message": TEXT}`. A write may have an
`Idempotency-Key` header.

### Paging a feed's entries or an inbox

If you follow `next` to the end without a refusal, you've seen each release that was there throughout,
once. A later page gets **409 `stale`** in two cases, and you then start again from the first page.

- **The list isn't made from the same feeds as the page before.** A feed's entries are made from just
  that feed, and an inbox from the feeds that you subscribe to and that exist. Only the feeds at the
  two moments count. So a new subscription makes a `next` stale, and dropping it makes that `next` work
  again. A feed's `next` is stale for any other feed, but works in an inbox of just that feed.
- **A feed that the list draws on, however far upstream, has been made or redefined since that page.**
  That's so even if its definition has been put back. Saving the same definition again, with or without
  a new description, doesn't redefine it.

Posts, picks, corrections, withdrawals, other feeds, other people's subscriptions and restarts never
make a page stale. A later page of a deleted feed's entries gets 404. A `next` from a build before this
rule is always stale.

## Limits

### Memory

The server needs at least **64 MB** (`STET_MEMORY=64M`). A change that adds data gets 507 once the
store is full, which is at three quarters of the memory, and logging in still works then. Background
work that would add data waits for room, and reads meanwhile work it out in what memory is left.

With 112 MB or more, the library keeps memory for checking a password. With less, the store counts as
full 14 MB sooner, to leave room for that (src/headroom.stet), and there are two cases in which logging
in can still get 503. One is a store that an older build had already filled. The other is one that's
filled further by sessions, or by the replies that are kept for a day for each `Idempotency-Key`.
Starting the server with 112 MB mends both.

### Reads

A read of entries or of an explanation may take **4 seconds of CPU time**, in the 256 MiB that any
request may use, or less if the store leaves less. Past that it gets 503 `too_expensive`, within 10
seconds on an idle server. Its `feeds` names one feed: the one that was read, or for an inbox the
subscription to blame, even if the cost is upstream of it. To find that, the subscriptions are read
one at a time for a few seconds, the likeliest first (src/suspects.stet). It's the first that's too
much alone, or else the costliest of those that there was time to try.

A feed that's too costly can't be read, and nor can the feeds and inboxes that depend on it. So one
curator can break a subscriber's whole inbox. Ordinary feeds can add up to too much as well. An inbox
of 200 `newest` feeds with 500 versions each may be refused a page of 200, with one of them blamed,
though a page of 50 works.

A read's cost goes by its own feeds and what they draw on. Strangers can still keep the background
busy, so that what it has yet to save for those feeds is worked out by each read for longer.

### Changes

The store makes one change at a time. Posts, corrections and picks go to it eight at once, and
definitions and deletions one at once, with members taking turns (src/turns.stet). One that gets no
turn in 30 seconds gets 503. A withdrawal, taking a pick back or a subscription waits only for those
that have begun, and for a step of the background's work.

The search for a loop has about a second. So a definition with about 10,000 densely linked feeds
upstream, depending on the machine, may be refused with 422. NOTES.md has the quotas, and the limits
that come from a wrong clock or from one person with many accounts.

## How it works

For each release, a feed saves a *timeline*: the spans of time in which it has that release, including
those that a delay has yet to begin (src/timeline.stet). A change works out again just the timelines
that it affects (src/propagation.stet), and counts that work as it goes (src/effort.stet). If there's
too much for one change, the rest is done in the background, and reads meanwhile work out what they
need for themselves (src/view.stet). They do the same for feeds that their curator has no room left to
save (src/room.stet).

Taking something out has to work in a full store, so it adds no row. A pick that's taken back is left
to the background, which finds it by its time. A withdrawal only changes the release, and each read
cuts that release's timelines off there (src/listing.stet). Builds from before that was so would list
withdrawn releases, so don't go back to one on newer data.

In a feed with a `newest` term, all of an add-on's versions are worked out together (src/recipe.stet).
The background finds a withdrawal by its time too, and lets the older versions in. A read looks for
those that concern it among its own feeds' releases, if those are fewer (src/overlap.stet). If an
add-on's versions are too much for one change, as thousands are under a wide definition, each read works
them out. So does a read in a full store, which gets 503 `too_expensive` if too little memory is left.

A correction saves the tags that it replaced, and its time (src/tags.stet). It's passed on as a post
is, to the feeds that have a `tagged` term and draw on the release. If there are too many feeds to look
into at once, for a correction or for a withdrawal, the background searches them a few at a time.

A cursor says which feeds its page was made from, and how many definitions had been made by then
(src/cursor.stet). Builds from before that was so refuse this one's data.

## What's proved, and what isn't

That a feed always equals what its definition would produce from scratch is proved in parts, which are
listed here. The whole is only tested, and so is that a feed's or an inbox's pages leave nothing out.
The proofs trust the library's sign-in and store. None says that work ends in time or has room, so a
request that they allow may still be refused for cost.

**Proved**
- **Definitions.** Given the histories of an add-on's releases, each term has just what the table above
  says, at every moment. So `"picks"` has all of a picked add-on's releases but the withdrawn ones, and
  a `newest` term has exactly one release of each add-on that its part has. Which version is the newer
  is only tested.
- **Saved entries.** Each is worked out from the right facts: the release, its corrections, its picks,
  its add-on's picks, and the saved entries of the feeds that the definition names. A `newest` term
  gets those for every version of the add-on.
- **Passing changes on.** Once an entry is known to be out of date, it's either put right or left as
  work for the background, and so are the entries that read it. Finding the entries that a post, a
  pick, a correction or a new definition puts out of date is only tested.
- **Withdrawals.** No page of a feed or an inbox has a withdrawn release, and no explanation says that
  it's present or will arrive. A withdrawal leaves the time before it alone. It affects no other
  release, except that add-on's other versions where there's a `newest` term.
- **Correcting tags.** The step that makes an author's correction refuses only an unknown release, a
  withdrawn one or a 21st change, and always refuses those. Otherwise the release gets the list, and
  keeps its other fields. A refusal, or the list that it already has, changes nothing. That the route
  hands that step the list that was sent, and what it replies, are only tested.
- **Corrections in feeds.** A correction leaves the time before it alone, and makes no break in a tag
  that's in both lists. It can only affect feeds that have a `tagged` term and draw on the release, and
  the feeds made from those. Each of the first kind is found, or else left to a search in the
  background, which misses none.
- **Loops.** The search finds a loop exactly when a definition would make one, and no route or job
  saves one. The loop that it gives begins and ends with the feed, and each feed in it would read the
  next. That the reply shows it is only tested.
- **Time.** The saved time never goes back, and no withdrawal is dated after it. Each date that's given
  out for a change is later than the last. That the routes use those dates is only tested.
- **Inboxes.** No one page of a feed or an inbox has a release twice. Merging some feeds keeps a release
  exactly while one of them has it and it isn't withdrawn. That an inbox merges just the feeds that
  you subscribe to is only tested.
- **Explanations.** Given the right facts, each term's `present` is what that term means, and its
  `parts` follow the terms inside it, in order. A `newest` term has `superseded_by` exactly when it
  passed over the release for another, and names that one. The whole answer is `present` exactly when
  `supplied_by` names a feed, and its `arrives_at` and `leaves_at` are in the future. That it agrees
  with its terms, and with the feed or the inbox, is only tested.
- **Blame.** A read that's refused as `too_expensive` names exactly one of the feeds that were to be
  read. That it's the right one is only tested.
- **Ownership.** No route or job changes another member's name, releases, feeds, picks or
  subscriptions. A release only changes in its tags, or by being withdrawn for good. Each change of
  tags is recorded once, with its time.

**Checked on every change,** which is refused otherwise: no feed depends on itself, and every feed
that a definition names exists.

**Only tested**
- That whole feeds, inboxes and explanations equal what the definitions produce from scratch, with
  the right suppliers and times, over all their pages. They're compared with a plain model after each
  step of random histories, with and without background work left over.
- That the routes agree with that model, over random histories of a dozen releases or more, with
  changes during delays.
- That delays stand still when the clock is set back, also across a restart.
- The wording of explanations, the other quotas, the rule for links, each curator's room, and that
  subscriptions are private.
- That acknowledged changes survive crashes and disk faults, and that concurrent changes are safe.
- That a withdrawal, or taking a pick back, adds no row, and works with the store full and after a
  kill (test/memory.stet, test/reserve.stet), and that older versions then come in at once
  (test/fall_back.stet).
- That a read which costs too much is refused in time, and no feed is left out instead
  (test/too_expensive.stet, test/right_feed_blamed.stet).
- That other people's feeds can't stop an author from posting or correcting (test/blocked_posts.stet),
  since no change takes much more than its budget (src/budget.tests), and that their costly changes
  don't hold up taking things out (test/blocked_withdrawals.stet).
- That changes to strangers' releases don't make a read cost more (src/strangers.tests,
  test/lost_inbox.stet).
- That logging in works with the store full (test/full_login.stet).
- That paging misses nothing and repeats nothing as things change between the pages, and that a page is
  only stale when it may be.
- Size: test/large_networks.stet runs the built server with a million entries, a chain of 2,000 feeds, and
  definitions that are built to be expensive. test/memory.stet runs it with little memory, against a
  member who tries to fill the store, and with a store that's full. src/listing.tests holds a page
  to a time that's in proportion to the saved stays in its feeds. test/slow_reads.stet checks that
  an inbox is answered when it takes about as long as the library's usual limit on CPU time.
  test/versions.stet runs it with 5,000 versions of an add-on, and test/corrections.stet corrects tags
  with that many, with 2,000 feeds and with a full store.
