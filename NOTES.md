# Notes

## Open questions about the spec
- **What does a delay count from?** Here, from when the release qualified, and it has to keep
  qualifying for the whole wait. It doesn't count from when the release was posted. Only additions
  wait: a withdrawal passes through a delay at once.
- **What is "from scratch" for a delay, which needs a past?** Here it's today's definitions, applied
  to the whole history of posts, picks and withdrawals. So two feeds with the same definition always
  agree, and a new feed with a week's delay has at once whatever has qualified for a week.
- **Can a feed be private?** Here every release, feed and pick is public, since anyone may build on
  it. Only subscriptions and inboxes are private.

## Rules that must always hold
1. A feed has exactly what its definition would produce from scratch, whenever I look.
2. No feed depends on itself. A definition that would make one do so changes nothing, and I'm shown
   the loop.
3. My inbox has each release once, for as long as any feed that I subscribe to supplies it, and no
   longer.
4. A release that its author withdrew is in no feed and no inbox, and never comes back.
5. When I ask why a release is present or missing, the answer agrees with the feed or the inbox.
6. Nobody else can change my releases, feeds, picks or subscriptions, or see what I subscribe to.
7. What the service has acknowledged survives a crash.
