# Notes

## Open questions about the spec
- **What does "contributes the most risk" mean?** We take a cause's contribution to be the summed
  likelihood of the smallest combinations that it's in (the Fussell-Vesely measure), with causes
  independent of each other unless they're the same event.
- **May a review close with unexamined guesses?** Yes. The spec only names single points of failure,
  so guesses stay in the report for the reviewers to see.
- **How large is "modest-sized"?** Up to 200 events, and 5,000 combinations for any one of them.
- **Who may see a review?** The spec doesn't say. Weaknesses of a design are confidential, so there
  are accounts: the engineer who starts a review answers, and the reviewers they name can read.

## Rules that must always hold
1. A cause shared by several branches counts as one event.
2. No event causes itself, directly or through others.
3. Every listed combination produces the failure, no way to fail is left out, and no listed
   combination contains another.
4. The next question is about the unexplored cause that contributes the most risk.
5. A review is never closed while a single point of failure has no recorded response.
6. An answer that was accepted is never lost, and one that was refused changes nothing.
7. Only its engineer changes a review, and only they and its reviewers see it.
