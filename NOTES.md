# Notes

## Open questions about the spec
None.

## Rules that must always hold
1. A feed has exactly what its definition would produce from scratch, whenever I look.
2. No feed depends on itself. A definition that would make one do so changes nothing, and I'm shown
   the loop.
3. My inbox has each release once, for as long as any feed that I subscribe to supplies it, and no
   longer.
4. A release that its author withdrew is in no feed and no inbox, and never comes back.
5. When I ask why a release is present or missing, the answer agrees with the feed or the inbox.
6. Nobody else can change my releases, feeds, picks or subscriptions, or see what I subscribe to.
7. What the service has acknowledged survives a crash.
8. What others have built never keeps me from withdrawing my release or taking back my pick, even
   when the store is full. Nor do the changes that they keep making.
9. An inbox that's answered is complete. A refusal for cost names a feed that I subscribe to.
10. A `newest` term has exactly one release of each add-on that its part has: never two and never
    none, even as versions change over, or with the store full.
11. While I have an add-on picked, my picks miss none of its releases but the withdrawn ones.
12. Only I can change my release's tags, and its other fields stay as they were.
13. A correction that's refused changes nothing.
14. What others build on my releases never gets my post or correction refused, unless the store is
    full.
15. If I follow `next` to the end without a refusal, I've seen each release that was there throughout,
    once.
16. What happens to releases that my feeds can't draw on doesn't make them too costly to read.

## Other rules
- Any member may be an author, a curator and a subscriber. An account can't be renamed or deleted,
  since definitions refer to people by name.
- Anyone may join, with as many accounts as they like. So one person can fill the store, or use up
  the service's 20,000 feeds, and no route removes an account or someone else's feed.
- Every release, feed and pick is public. Reading them needs no sign-in, and has no limit for each
  caller. Only subscriptions and inboxes are private.
- A delay counts from when the release qualified, and it has to keep qualifying for the whole wait.
  Only additions wait: a withdrawal passes through a delay at once.
- "From scratch" is today's definitions, applied to the whole history of posts, corrections, picks and
  withdrawals. So a new feed with a week's delay has at once whatever has qualified for a week, and a
  redefinition upstream can get a release past a delay.
- A release has a tag from the correction that adds it until the one that drops it, and every feed and
  inbox follows at once. So adding a tag begins a stay in a `tagged` term, and a delay around that term
  starts then. A delay inside it doesn't, so tagging an old release gets it past that one at once. A
  tag that's in both lists has no break. Dropping one and adding it again makes a break.
- The same tags in another order are a change, and count as one. A bad list gets 400 whatever the
  release is, even one that's withdrawn, unknown or someone else's.
- The name of a member, a feed, an add-on or a tag has 1 to 40 of a-z, 0-9, - and _.
- Each version of an add-on is its own release, and a newer one replaces an older one only in a
  `newest` term. An inbox has both if two subscriptions supply them. An author can only edit a
  release's tags, and can't post the same version again, even after withdrawing it.
- A pick of either kind is refused if the feed's definition has no `"picks"`. A withdrawn release
  can't be picked, but an add-on whose releases are all withdrawn can. One that never had a release
  gets 404, also when taking the pick back.
- A feed keeps its picks when it's redefined, and its list of picks still shows one whose release was
  withdrawn. That list has only the releases that were picked one by one.
- A release's pick and its add-on's are independent. It stays while either holds, and passing from
  one to the other without a break restarts no delay. While both hold, its reason gives both.
- Picking again what's already picked doesn't restart a delay. Taking it back and picking it again does.
- A definition may only name feeds and authors that exist. `at_least` can't list a part twice, or ask
  for more than it lists.
- An entry's `since` is when its present stay began under today's definitions and subscriptions. So a
  new subscription or definition brings in older releases at their own places, and not at the top,
  and makes a cursor that a client is holding stale.
- A later page of a feed that has been deleted gets 404, as its first page would.
- The search for a loop may refuse a definition that has about 10,000 densely linked feeds upstream.
- A feed that another names can't be deleted, whoever owns the other. So a stranger can keep me from
  deleting mine.
- Deleting a feed deletes its picks of both kinds. Its subscriptions are listed as `deleted`, and
  work again if the curator makes another feed of that name.
- An explanation covers the nearest 250 feeds, and names the next ones in `unexplained`.
- The service's time never goes back past its last change or its last answer. If the machine's clock
  is set back, delays stand still until it has caught up, and each change is dated a microsecond after
  the last. An answer's time is saved about a second later, so a crash can forget the time of answers
  that weren't yet saved.
- If the clock jumps forward, delays end early. Once it's put right, they stand still until it
  catches up. So one reading that's a year ahead stops every delay for a year, and nothing undoes it.
- A million stays of releases are saved for each curator. Past that, their feeds are worked out at
  each read, which is slower. Saving is tried again each hour. A withdrawal frees none of them.
- Quotas get 409 `quota`. A member may have 5,000 releases, 100 feeds, 50,000 picks and 200
  subscriptions, and may pick one release or add-on for one feed 20 times. An add-on counts as one
  pick. Withdrawn releases and picks that were taken back count. A release's tags may be changed 20
  times. The service may have 20,000 feeds.
- A definition may have 100 terms, nested 16 deep, and a delay may be from a second to 366 days. A
  release may have 10 tags, 2,000 bytes of notes and an https link of 500. A description has 500 bytes.
- A new release's link can't have a space or an ASCII control character, and `https://` can't be
  followed by nothing, `/`, `?` or `#`. Releases that were saved with such links keep them.
- What others build on my feeds can't stop me changing them, unless I'm deleting a feed that's in
  use, or the store is full. A feed that's built to be too expensive can't be read, and nor can the
  feeds and inboxes that depend on it. So one curator can break a subscriber's whole inbox.
- A `newest` term that needs more versions worked out than a full store leaves memory for gets 503
  `too_expensive`, and never an answer with two versions or none.
- Once the store is full, a change that adds data gets 507. A correction does, since the old tags are
  kept. Background work that would add data waits for room, and reads meanwhile work it out for
  themselves, in what memory is left. Logging in still works, given the memory that README.md asks for.
  If the store is fuller still, logging in gets 507 too, and only those who are signed in can take
  things out.
- A nearly full store may refuse a correction with 503, if many thousands of feeds have `tagged` terms.
