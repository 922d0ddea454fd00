# Notes

## Open questions
- **Does a score that equals the threshold match?** The spec says "above the threshold", so it doesn't, in the old search or the new one.
- **Which listing should survive?** The spec doesn't say. It's the one whose description has the most words, and the earliest in the catalog if several tie.
- **What if a mark names a listing that isn't in the catalog?** The run is refused, since skipping a mistyped id could merge two listings that staff meant to keep apart. So the marks have to be pruned when listings are deleted.

## Rules that must always hold
1. The new search finds exactly the pairs that the old one does: none is lost, and none is added.
2. Two listings that we marked as different never share a group, even through a third.
3. Every listing belongs to exactly one group.
4. Listings share a group only if a chain of matches links them.
5. Two listings that match are in different groups only if one of our marks stands between those groups.
6. A group's suggested survivor is one of its own listings.
