# Notes

## Open questions about the spec
- **Which addresses are equivalent?** The spec says that only listed tracking parameters are ignored, so beyond those only spelling is, such as the case of a host or an escape. `http` and `https`, `www.`, a trailing slash, a fragment and the order of parameters all make a different address.
- **Who lists the tracking parameters?** The spec has no list, so the program has a fixed one, which README.md gives.
- **What are "largely the same links", "most specific" and "most useful"?** The spec doesn't say. README.md gives the rules that were chosen.

## Rules that must always hold
1. I lose no link, and get none twice: every distinct address appears exactly once in the result.
2. Each link keeps the earliest date that any of my exports recorded for it.
3. Two different pages are never taken for one: only listed tracking parameters are ignored.
4. Reading the result back gives the folder tree that was planned.
5. Every duplicate that was folded away is in the report.
6. My exports are never changed.
