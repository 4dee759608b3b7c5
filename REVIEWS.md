# Reviews

## 2027-01-07, of cb87913
**No bug found.** Everything below was tried on the built server.

### What was tried
- About 5,000 random interviews on small trees, against a separate model with truth tables and exact
  fractions. They mixed counts, links, merges, corrections, figures, targets and closing. The one
  difference was a target that's missed only past the 18th digit.
- Every "at least k of n" new causes that has at most 5,000 combinations. Each fits, and the larger ones
  that were tried are refused, all within 0.1 s. Also counts over shared causes, odd counts, and odd text.
- The largest texts on 200 events, 500 large reviews in one account, and deleting that account. On a hard
  tree, a report took 0.15 s and closing 0.4 s, and 50 callers at once all got their replies.
- A reviewer, a stranger and a signed-out caller on each route of a review. Repeated and racing writes.
  Twelve kills while writing, which lost none of about 30,000 accepted edits.
- A second server on the same data, a linked folder, and files that were cut short (see 5).
- 300 random reviews from each of four earlier builds. All open with the same tree and combinations, and
  those from the last build before counts have the same report.

### For the owner to decide
None of these is counted as a bug, but each could hurt a user. The worst is first.

1. **A figure that meant "nothing can be done" can turn into a saving that meets the target.** Event 1
   needs any of "Seal leaks" 0.001. Give that the response "Accept as is" with a figure of 0.001, and set
   a target of 0.001. Then answer that it's a root of 0.1, from a rig test. The report says that "Accept
   as is" saves 0.099, the target is met, and the review closes with no justification. A merge does the
   same: a guess of 0.001 with a figure of 0.0005, merged into a root of 0.1, makes that count as 0.0005.
   Should a figure have to be given again when its cause becomes likelier?
2. **Two names that read the same can be two events, which hides a single point.** The failure needs both
   pumps to stop. One stops if "O-ring leaks", and the other if "O‑ring leaks", pasted with a non-breaking
   hyphen (U+2011). There's no `name_taken`, no single point, and the review closes. A straight and a
   curly apostrophe also make two names. Should those count as the same, as kinds of space do?
3. **An event that's listed twice by mistake changes what a count means, with no warning.** Correct the
   ticket's tree P to at least 2 of events 2, 2 and 3, meaning 2, 4 and 3. It gets 200, pump C is dropped
   as a bare guess, and the likelihood falls from 0.0011 to 0.0002. A merge that would do the same is
   refused with `counted_twice`. Should this be too?
4. **A repeat doesn't always get the first reply,** though README.md says so. A refused write runs again:
   a `close` that got 409 closes the review if it's repeated under the same `Idempotency-Key` once there's
   a response. A repeated `/join` gets 409 `taken`. The store's manual also says that a key lasts a day.
5. **A data file that's cut short after a kill loses reviews with little warning.** With a third of the
   journal cut off, the server started with 20 of 40 reviews, and logged only that it had removed 13
   bytes. After a clean stop, it refuses to start instead. That's the store's way, so should README.md
   say to stop the server before copying data/?
6. **A response can still show as nothing.** One that's just the blank Braille character (U+2800) is
   accepted, and lets a review close. It's unlikely to be sent by accident.
7. **A target can look met and be missed.** With combinations of 0.001 and 1e-19, and a target of 0.001,
   the reply has a `likelihood_after` of 0.001 and a `meets_target` of false. That's right to 18 digits.

## 2027-01-07, of 5fc0ea9
**No bug found.** The code is the same as above, so this looked where that review didn't, on the built server.

### What was tried
- About 40 odd account names, through signing up, sharing and logging in. Logging out. Deleting an account
  with 25,000 reviewers' seats, then a kill, and then taking its name. Sharing that races with the
  reviewer's leaving. The limits of 500 reviews and 50 reviewers, under racing callers.
- Paging the lists while reviews are added and deleted. Odd queries, paths and methods. JSON with repeated
  keys, deep nesting, bad UTF-8 and extreme numbers. Names that differ by ß, µ, ligatures or punctuation.
- A file that can't grow, and full memory. Each gets 507, and the reviews still open. No accepted edit was
  lost to the first, and deleting reviews cures the second.
- Going back to two earlier builds. Each refuses data that it can't keep, and leaves it unharmed.
- One `Idempotency-Key` on other reviews and from other members, and up to 40,000 keys from one.
- Counts of up to 99 causes that share one, against the formula for their combinations. About 6,000
  answers on random hard trees: none took over 0.32 s, and every report opened. So did one of 40 MB.
- README.md's example, as it's written.

### For the owner to decide
None of these is counted as a bug, but each could hurt a user. The worst is first.

1. **A tree of 42 events can be past the limits, and the refused answer can be the one that shows a single
   point.** The failure needs all of four paths to fail. Each fails by any of nine causes of its own, or by
   one that all four share, at 0.001 each. The fourth path's answer gets 422, since it makes 6,562
   combinations. If that path is left as a guess of 0.001, the review closes with no single point, at about
   0.000001, and its reviewers only see one more guess. The shared cause alone is 0.001. Joining the path's
   own causes into one does fit, and shows it. Is 5,000 enough for a "modest-sized tree"?
2. **Merging a likely guess into a rare one lowers the risk, with no warning.** Event 1 needs any of "Seal
   leaks" 0.1 and "Seal weeps" 0.000001, and the target is 0.0001. Answer that the first is `same_as` the
   second. That needs no `drop`, the 0.1 is gone, and the target is met. NOTES.md says that the other event
   keeps its likelihood, so the direction of a merge decides the risk. Should the higher guess be kept, or
   should this ask first?
3. **A wrong password can delete an account, with its closed reviews.** Just after signing up,
   `DELETE /me` with `{"password": "not my password"}` gets 204, and a closed review then gets 404 for its
   reviewer. The password isn't needed for ten minutes after logging in, which neither README.md nor
   NOTES.md says. There's also no way to change or reset one, or to hand a review to a colleague. Should
   it always be asked for?
4. **The order of an event's causes can decide a refusal,** as README.md says, but the refusal doesn't.
   Event 1 needs all of 2, 3 and 4. Event 2 needs any of 71 causes, 3 any of 70, and 4 just one of 2's. That
   has 70 combinations, yet one more cause for 3 gets 422, with the advice to split the review. With event
   1's causes listed as 4, 2 and 3, it's accepted. Should the message suggest that?
5. **One account can store more than README.md's "about 500 MB",** since the replies to keyed writes are
   kept. Setting the target of one 200-event review 20,000 times, each with a new `Idempotency-Key`, took
   1 GB of memory and 1.5 GB of disk, which deleting the review didn't free. With little memory, the store
   keeps fewer replies, and a repeat gets 409 `already_done` in place of its first reply, but isn't applied
   twice. Should README.md say so, along with item 4 of the review above?
