# Notes

## Open questions about the spec
- **Does a pattern ever match "the rest of the path"?** The spec speaks of matching segments, so a pattern matches a fixed number of them, and `*` is refused. A site's `/old/*` is written as one rule for each length.
- **Is an address that matches no rule a dead end?** Here it's one only if a redirect leads to it. Otherwise every typo would be a finding.
- **How long is needlessly long?** Two redirects or more, unless `--long` says otherwise.
- **What is the depth limit?** 20 redirects, as in the common browsers, unless `--depth` says otherwise.

## Rules that must always hold
1. The first rule that matches an address is the one that handles it.
2. Every example address follows exactly the chain that's printed beside it.
3. A proposed shortcut never changes where any address ends up.
4. A chain that's cut off by the depth limit is called unresolved, and never a page, a loop or a dead end.
5. A rule is called unreachable exactly when no address can get to it.
6. No address that loops or meets a dead end is overlooked.
