# Reviews

## 2027-01-09, of 1381ebf

One bug. All of this was tried on the program that `stet build` makes, on 4 cores.

### Bug: a stranger's feeds can stop an author from posting or correcting an add-on

**Input.** On a fresh server with the usual settings, Ed posts rails `1` to `450`, one after another.
Vic then defines these feeds in this order, and each is accepted. `ED` stands for `{"author":"ed"}`.

1. `vic/b0` to `vic/b3`. Each is an `any_of` of 16 parts, with K from 1 to 16 in `b0`, 17 to 32 in
   `b1`, and so on to 64. Part K is this, where S is 1,000 × K:

       {"minus":{"from":{"delay":{"seconds":S,"of":ED}},"without":{"delay":{"seconds":S+1,"of":ED}}}}

2. `vic/short`, as `"picks"`.
3. `vic/heavy`, as an `any_of` of `{"tagged":{"tag":"t","of":ED}}` and 7 copies of
   `{"feed":"vic/short"}`, each of those inside 12 nested `newest` terms.
4. `vic/short` again, as `{"newest":{"any_of":[…]}}` of the feeds `vic/b0` to `vic/b3`.

Ten seconds later, Ed posts rails `451`, and sends `{"tags":["x"]}` to `PUT /releases/:id/tags` for
rails `1`.

**The right answer** is 201 and 200. NOTES.md says "What others build on my feeds and releases can't
stop me changing them", unless a feed is in use or the store is full. This store held about 1 MB.

**What it did.** Both got 422 `over_cpu`, "nothing was saved, so ask for less at once", after a
second. That happened in 5 tries of 5 for each, and again for a post after a restart. Nothing tells
Ed which feed is to blame, and it isn't his to change. Once Vic deleted `vic/heavy`, the post got 201
in 0.04 s. Withdrawing, and posting another add-on, worked throughout. With 300 versions, 2 posts of 4
were refused, so a faster machine may need a heavier case.

Others are held up too. With 60 copies of `vic/heavy`, step 4 made a third member's posts take up to
1.5 s each, for about a minute and a half. They usually take under 0.01 s.

### For the owner to decide

README.md or NOTES.md allows each of these. Each was seen, and could hurt a user.

- **One person can use up all 20,000 feeds.** 200 accounts did it in under 30 s. Another member's next
  feed then got 409 `quota`, and no route removes an account or someone else's feed.
- **One person can fill the store.** Seven accounts filled 64 MB in 30 s. Logging in then got 503, and
  still did after a restart, so an author who was signed out couldn't withdraw a release. NOTES.md
  only speaks of 507, in a store that's fuller still. Logging in did work in a full 256 MB store.
- **An upstream curator can get releases past my delay.** Ann's feed was a delay of `vic/src`. Vic
  changed that from `"picks"` to an author, and that author's older releases were in Ann's feed at once.
- **So can an author, if `tagged` is outside the delay.** Tagging an old release put it in `tagged` of
  a `delay` at once. A `delay` of `tagged` made it wait.
- **One curator can break a subscriber's whole inbox,** by redefining a feed to be too costly. The
  inbox got 503 after 8 s. It does name the feed to drop.
- **A stranger can keep me from deleting my feed,** by naming it in one of theirs.
- **A withdrawal in a full store can leave a `newest` feed unreadable.** With 64 MB and 2,000 versions,
  the feed was read until its newest was withdrawn. Then it got 503, and still did 20 s later.
- **`2.0-rc1` supersedes `2.0-rc2`** if it's posted later.

### Tried, and found right

- 20 random histories through the routes, of over 200 changes each, against a model written afresh
  from README.md. They had every kind of term, corrections, real delays, redefinitions, deletions and
  kills. About 6,400 paged reads agreed on entries, `since`, suppliers and explanations.
- Odd tags, ids, names, cursors and definitions, repeated idempotency keys, and a stranger's correction.
- 64 corrections of one release, 32 at a time: just 20 were accepted. Eight kills during corrections
  lost none that was acknowledged, and the feed agreed with the tags.
- Data from the build before corrections opens, and its `tagged` and `newest` feeds follow one.
- Withdrawing and taking back picks in a full store, after up to 40 accounts had tried to use up its
  reserve with idempotency keys.
- 50,000 releases, 50,000 picks, 45,000 picked add-ons, and deleting those feeds. A post, a correction
  and a withdrawal that reach 20,000 feeds. A definition with 15,000 dense feeds upstream. An inbox of
  200 `newest` feeds over 5,000 versions.

Not tried: changing the machine's clock, and disk faults.

## 2027-01-09, a second review, of bff8dad

One new bug. The code hasn't changed since the review above, and its bug is still there. All of this
was tried on the program that `stet build` makes, on 4 cores.

### Bug: a stranger's withdrawals can make an inbox unreadable, though none of its feeds draws on them

**Input.** On a fresh server with the usual settings:

1. Ed posts rails `1`. Ann and Bo each define the feeds `n0` to `n99` as `{"newest":{"author":"ed"}}`.
   Sam subscribes to all 200. His `GET /inbox` takes under 0.01 s.
2. Eight accounts, `vic0` to `vic7`, each post junk `1` to `5000`. `vic0` defines `vic0/mine` as the
   `newest` of an `any_of` of those eight authors. Nobody names that feed or subscribes to it.
3. Once the server is idle, they withdraw all of those releases, 64 at a time, which takes 10 s.
4. Sam sends `GET /inbox`.

**The right answer** is 200 with rails `1`, about as quickly as before. Nothing that Sam's feeds read
has changed, and they have one release between them. NOTES.md only says that an inbox can't be read if
it depends on a feed that's built to be too expensive, and README.md that the refusal names the
subscription to blame.

**What it did.** It got 503 `too_expensive` after 8 s, with "ann/n0 costs too much to work out". That
feed alone was read in 0.04 s. Every try failed for over a minute, and then the inbox came back by
itself. In a second run, Sam dropped `ann/n0` and the server was restarted. `ann/n1` was then blamed,
and 17 reads in a row failed, over two and a half minutes. So a subscriber who heeds the message drops
good feeds, and still has no inbox.

One account can be enough. With each of Sam's feeds as the `newest` of an `any_of` of 30 feeds that
follow Ed, `vic0`'s 5,000 withdrawals alone gave that 503 in 2 runs of 3, and a read of 3.3 s in the
other. A faster machine may need more withdrawals.

### More on the first review's bug

It also holds up withdrawals. I built its `vic/heavy` over Vic's own releases, and had 60 accounts each
keep picking for a feed of that kind, with 120 requests at a time. Each of Ed's withdrawals then took
28 to 30 s, though nobody had built on his releases. The same happened with 180 accounts. All ten got
200 in the end. With just one account sending 100 costly changes at a time, they took under a second.

### For the owner to decide

README.md or NOTES.md allows each of these. Each was seen, and could hurt a user.

- **One wrong reading of the clock stops every delay.** I put the clock a year forward, read a feed, and
  put it right two seconds later. The next post was dated a year ahead, and a week's delay still held it
  18 days on, after a restart. It would wait over a year, and no route or setting undoes that.
- **An inbox of ordinary feeds can outgrow the limit on cost.** Sam followed the `newest` of each of 200
  authors. With 100 versions from each, `GET /inbox?limit=200` took 0.8 s, and with 500 it got 503. It
  blamed one feed, though all 200 were read one by one in 0.3 s. The first page of 50 still worked.
- **Paging an inbox can miss releases that never left it.** Two feeds supplied three releases. After
  Sam's first page of one, a curator redefined one feed. His next page was empty and had no `next`,
  though the other feed still supplied all three.

### Tried, and found right

- 15 random histories against a model written afresh, each with over 1,300 releases, 24 feeds, kills,
  and a clock that moved by hours. Six had a release with over 64 stays in a feed. About 5,000 whole
  lists and 21,000 explanations agreed, with times compared to the hour. Ten began on the builds of
  2d3e10e or 4fa7100, which were killed just after a redefinition and replaced by this one.
- Setting the clock back past a week's delay, with a kill, with a clean stop just after the answer, and
  with a full store. Starting with it at 1970.
- Failed writes and syncs, once, now and then and for good. Nothing that was acknowledged was lost.
- A data file that's cut in half, changed, emptied or missing is refused. So are a second server on the
  same data, and an older build on data with corrections. A linked folder works.
- A post, a correction and a pick that reach 12,000 different curators, each in under 0.1 s.
- A store that feeds have filled: unsubscribing, redefining and deleting work, and deleting frees it.
- 600 costly reads at once by a stranger, which didn't slow another member's inbox or withdrawals.
- Eight curators closing a loop at once, and naming a feed as it's deleted, 60 times each.
- Definitions 16 and 5,000 deep, very long ids and cursors, and the order of 14 odd versions.

Not tried: backups, a disk that's really full, and the hourly retry past a curator's million stays.
