# Notes

## Open questions about the spec
None.

## Rules that must always hold
1. A feed has exactly what its definition would produce from scratch, whenever I look.
2. No feed depends on itself. A definition that would make one do so changes nothing, and I'm shown
   the loop.
3. My inbox has each release once, for as long as any feed that I subscribe to supplies it, and no
   longer. It's answered in full or refused, and a refusal for cost names one of those feeds.
4. A release that its author withdrew is in no feed and no inbox, and never comes back.
5. When I ask why a release is present or missing, the answer agrees with the feed or the inbox.
6. Nobody else can change my releases, feeds, picks or subscriptions, or see what I subscribe to. Even
   I can only withdraw a release or correct its tags, and a correction that's refused changes nothing.
7. What the service has acknowledged survives a crash.
8. What others build on my releases and feeds never stops me posting, correcting or changing them,
   unless the store is full or I'm deleting a feed that another names. I can withdraw a release or take
   back a pick even in a full store, whatever others have built and whatever changes they keep making.
9. A `newest` term has exactly one release of each add-on that its part has: never two and never
   none, even as versions change over, or with the store full.
10. While I have an add-on picked, my picks miss none of its releases but the withdrawn ones.
11. If I follow `next` to the end without a refusal, I've seen each release that was there throughout,
    once.
12. What happens to releases that my feeds can't draw on doesn't make them too costly to read.

## Other rules

### Members
- Any member may be an author, a curator and a subscriber. An account can't be renamed or deleted,
  since definitions refer to people by name.
- Anyone may join, with as many accounts as they like. So one person can fill the store or use up the
  service's feeds, and no route removes someone else's feed.
- Every release, feed and pick is public, and reading them has no limit for each caller. Only
  subscriptions and inboxes are private.

### Releases
- Each version of an add-on is its own release, and a newer one replaces an older one only in a
  `newest` term. An inbox has both if two subscriptions supply them.
- Posting the same version again gets 409 `version_taken`, even after it's withdrawn.
- A link begins with `https://`. In a new release, that can't be followed by nothing, `/`, `?` or `#`,
  and the link can't have a space or an ASCII control character. A saved release may have such a link.
- The same tags in another order are a change, and count as one. A bad list gets 400 whatever the
  release is, even one that's withdrawn, unknown or someone else's.

### Feeds
- "From scratch" is today's definitions, applied to the whole history of posts, corrections, picks and
  withdrawals. So a new feed with a week's delay has at once whatever has qualified for a week, and a
  redefinition upstream can get a release past a delay.
- An entry's `since` is when its present stay began under today's definitions and subscriptions. So a
  new subscription or definition brings in older releases at their own places, and not at the top.
- Dropping a tag and adding it again makes a break in a `tagged` term. A delay inside that term doesn't
  restart, so tagging an old release gets it past that one at once.
- A definition may only name feeds and authors that exist. `at_least` can't list a part twice, or ask
  for more than it lists.
- Deleting a feed deletes its picks of both kinds. Its subscriptions are listed as `deleted`, and
  work again if the curator makes another feed of that name.
- An explanation covers the nearest 250 feeds, and names the next ones in `unexplained`.

### Picks
- A pick of either kind is refused if the feed's definition has no `"picks"`, but a feed keeps its
  picks when it's redefined.
- A withdrawn release can't be picked, but an add-on whose releases are all withdrawn can. One that
  never had a release gets 404, also when taking the pick back.
- A release's pick and its add-on's are independent. It stays while either holds, and passing from
  one to the other without a break restarts no delay. While both hold, its reason gives both.
- Picking again what's already picked doesn't restart a delay. Taking it back and picking it again does.

### The clock
- The service's time never goes back past its last change or its last answer. If the machine's clock
  is set back, delays stand still until it has caught up, and each change is dated a microsecond after
  the last. An answer's time is saved about a second later, so a crash can forget the time of answers
  that weren't yet saved.
- If the clock jumps forward, delays end early. Once it's put right, they stand still until it
  catches up. So one reading that's a year ahead stops every delay for a year, and nothing undoes it.

### Quotas and sizes
- Quotas get 409 `quota`. A member may have 5,000 releases, 100 feeds, 50,000 picks and 200
  subscriptions, and may pick one release or add-on for one feed 20 times. An add-on counts as one
  pick. Withdrawn releases and picks that were taken back count. The service may have 20,000 feeds.
- A definition may have 100 terms, nested 16 deep, and a delay may be from a second to 366 days.
- A release may have 10 tags, 2,000 bytes of notes and a link of 500 bytes. A feed's description may
  have 500 bytes.
- A million stays of releases are saved for each curator, and a withdrawal frees none of them. Past
  that, their feeds are worked out at each read, which is slower. Saving is tried again each hour.

### A full store
- A correction adds data, since the old tags are kept, so a full store refuses it. A nearly full one
  may refuse it with 503, if many thousands of feeds have `tagged` terms.
- If the store is fuller still, logging in gets 507 too, and only those who are signed in can take
  things out.
