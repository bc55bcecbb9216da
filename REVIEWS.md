# Reviews

## 2027-01-09, of 1381ebf

One bug. All of this was tried on the program that `stet build` makes, on 4 cores.

### Bug: a stranger's feeds can stop an author from posting or correcting an add-on

**Input.** On a fresh server with the usual settings, Ed posts rails `1` to `450`, one after another.
Vic then defines these feeds in this order, and each is accepted. `ED` stands for `{"author":"ed"}`.

1. `vic/b0` to `vic/b3`. Each is an `any_of` of 16 parts, with K from 1 to 16 in `b0`, 17 to 32 in
   `b1`, and so on to 64. Part K is this, where S is 1,000 × K:

       {"minus":{"from":{"delay":{"seconds":S,"of":ED}},"without":{"delay":{"seconds":S+1,"of":ED}}}}

2. `vic/short`, as `"picks"`.
3. `vic/heavy`, as an `any_of` of `{"tagged":{"tag":"t","of":ED}}` and 7 copies of
   `{"feed":"vic/short"}`, each of those inside 12 nested `newest` terms.
4. `vic/short` again, as `{"newest":{"any_of":[…]}}` of the feeds `vic/b0` to `vic/b3`.

Ten seconds later, Ed posts rails `451`, and sends `{"tags":["x"]}` to `PUT /releases/:id/tags` for
rails `1`.

**The right answer** is 201 and 200. NOTES.md says "What others build on my feeds and releases can't
stop me changing them", unless a feed is in use or the store is full. This store held about 1 MB.

**What it did.** Both got 422 `over_cpu`, "nothing was saved, so ask for less at once", after a
second. That happened in 5 tries of 5 for each, and again for a post after a restart. Nothing tells
Ed which feed is to blame, and it isn't his to change. Once Vic deleted `vic/heavy`, the post got 201
in 0.04 s. Withdrawing, and posting another add-on, worked throughout. With 300 versions, 2 posts of 4
were refused, so a faster machine may need a heavier case.

Others are held up too. With 60 copies of `vic/heavy`, step 4 made a third member's posts take up to
1.5 s each, for about a minute and a half. They usually take under 0.01 s.

### For the owner to decide

README.md or NOTES.md allows each of these. Each was seen, and could hurt a user.

- **One person can use up all 20,000 feeds.** 200 accounts did it in under 30 s. Another member's next
  feed then got 409 `quota`, and no route removes an account or someone else's feed.
- **One person can fill the store.** Seven accounts filled 64 MB in 30 s. Logging in then got 503, and
  still did after a restart, so an author who was signed out couldn't withdraw a release. NOTES.md
  only speaks of 507, in a store that's fuller still. Logging in did work in a full 256 MB store.
- **An upstream curator can get releases past my delay.** Ann's feed was a delay of `vic/src`. Vic
  changed that from `"picks"` to an author, and that author's older releases were in Ann's feed at once.
- **So can an author, if `tagged` is outside the delay.** Tagging an old release put it in `tagged` of
  a `delay` at once. A `delay` of `tagged` made it wait.
- **One curator can break a subscriber's whole inbox,** by redefining a feed to be too costly. The
  inbox got 503 after 8 s. It does name the feed to drop.
- **A stranger can keep me from deleting my feed,** by naming it in one of theirs.
- **A withdrawal in a full store can leave a `newest` feed unreadable.** With 64 MB and 2,000 versions,
  the feed was read until its newest was withdrawn. Then it got 503, and still did 20 s later.
- **`2.0-rc1` supersedes `2.0-rc2`** if it's posted later.

### Tried, and found right

- 20 random histories through the routes, of over 200 changes each, against a model written afresh
  from README.md. They had every kind of term, corrections, real delays, redefinitions, deletions and
  kills. About 6,400 paged reads agreed on entries, `since`, suppliers and explanations.
- Odd tags, ids, names, cursors and definitions, repeated idempotency keys, and a stranger's correction.
- 64 corrections of one release, 32 at a time: just 20 were accepted. Eight kills during corrections
  lost none that was acknowledged, and the feed agreed with the tags.
- Data from the build before corrections opens, and its `tagged` and `newest` feeds follow one.
- Withdrawing and taking back picks in a full store, after up to 40 accounts had tried to use up its
  reserve with idempotency keys.
- 50,000 releases, 50,000 picks, 45,000 picked add-ons, and deleting those feeds. A post, a correction
  and a withdrawal that reach 20,000 feeds. A definition with 15,000 dense feeds upstream. An inbox of
  200 `newest` feeds over 5,000 versions.

Not tried: changing the machine's clock, and disk faults.
