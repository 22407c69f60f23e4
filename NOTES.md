# Notes

## Open questions about the spec

- **How far does a conflict reach?** Here it stops the reuse of every check's result for that
  variant at that version, since copies that behave differently aren't identical. It never ends,
  even if a result is corrected. A new version starts afresh.
- **How wide does the sample get?** To every page that shows the variant, since nothing else can
  answer for those pages. Until testers reach them, the report calls them untested.
- **Is a page tested if some of its results are reused?** Here it is, once a tester has been on it
  and none of its checks is open. Each finding still says where it was seen and where it's inferred.

## Rules that must always hold

1. Every variant is on a page of the sample, and so is every page of an important journey. An audit
   isn't complete until a tester has visited each page of the sample.
2. A result is reused only for the same check of the same variant, at the same version.
3. Once two results for a variant disagree, none of its results is ever reused, and every page that
   shows it joins the sample.
4. Testers are asked for each check that applies and has no result, and for no other.
5. The report calls each page exactly one of tested, inferred and untested, and the counts add up.
   A page that nobody visited is never called tested.
6. No failure on the site is left out of the findings, and those that affect more pages come first.
7. Only an audit's own people can see it, and each changes only what their role allows.
