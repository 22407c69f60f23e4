# Notes

## Rules that must always hold

1. Every variant is on a page of the sample, and so is every page of an important journey. An audit
   isn't complete until a tester has visited each page of the sample. A visit lapses when its page
   is removed or shows something new, including a new version.
2. A result is reused only for the same check of the same variant, at the same version. A pass is
   never reused on a page where that check of that variant has a saved failure, at any version. An
   open check there is a retest, and its page is in the sample.
3. Once two results for a variant disagree, none of its results is ever reused, and every page that
   shows it joins the sample. The conflict is saved along with the result that caused it.
4. Testers are asked for each check that applies and has no result, and for no other, but for none
   once the audit is full. An audit is never called complete while one of its variants has no check,
   and the guide says `done` just when it's complete.
5. The report calls each page exactly one of tested, inferred and untested, and the counts add up.
   A page is never called tested unless a tester has visited it and run one of its checks there.
6. No failure on the site is left out of the findings, made up or listed twice, and those that
   affect more pages come first.
7. Only an audit's own people can see it, and each changes only what their role allows. Only a
   lead changes anyone else's place in an audit.
8. Nobody creates an audit without the agency's key, and the key never appears in a reply, a log or
   the saved data.
9. A tester's failure never vanishes without a trace. The pass that replaces it has a note, and keeps
   the failure's note and time until that tester fails the check there again. A failure replaces one
   with a different note only if it has `"replace": true`.
10. No barrier is called fixed unless a tester has passed it on every page where it failed and still
    applies, at each version now shown there.
11. An audit is never complete while a barrier is `to_retest`.
12. Every barrier is listed once, with one status, and the counts add up. Withdrawn failures and
    retired checks make no barrier.
13. A client never sees a tester's name, a pass's note or a withdrawn failure, even one that caused a
    conflict.
14. A page marked `skip` is planned only if it's on a journey, or shows a variant that's on no unmarked
    page and on no page of a journey. Rules 1 to 3 outrank a mark.
15. An inventory with no marked page gets the same sample as it did before pages could be marked.
16. A marked page counts in the report, the findings and the barriers like any other page. Adding or
    removing a mark undoes no result and no visit.
17. Anyone who can sign up can be given a role, and anyone in an audit, except its last lead, can be
    removed or leave.
18. No inventory is accepted that takes a check away from a version that has failed it.
19. No audit is complete with every page untested.

## Other rules that a user would notice

- A name with an `@` gets `bad_name` even if it's taken, or its password is too short.
- `POST /audits` looks at the key before the body, and on a repeat of an `idempotency-key` too. The
  key is compared byte for byte, so one that begins or ends with a space can never be sent.
- Every journey in the inventory counts as important.
- An inventory is refused if it declares a variant that no page shows, or lists a variant, a page or
  one page's variant twice. Names, versions and paths are compared exactly as they're spelled.
- If an inventory with no components has another fault too, such as a page that shows a variant, its
  400 names that other one.
- Each inventory gets a new sample, so the planned pages may change. Results and conflicts carry
  over, and apply again if an old version comes back. A result may be reused after its page is gone.
- `hides_failure` counts a failure on any page, even one that has gone. An inventory may still leave
  out or rename a variant that has failed.
- A marked page that has to be planned stands in for all that it shows, so no other page is planned
  for those variants. It comes after the unmarked planned pages, unless it's on a journey.
- `"skip": null` and `"replace": null` get 400, as a string or a number does, the latter on a pass too.
- The guide asks for each check once, on the first page that needs it, and again for each retest. It
  doesn't look for conflicts, so a lone tester who only follows it finds one only by a retest.
- A visit names only its page, and counts for what the page shows when the visit is recorded, even if
  the tester saw an earlier inventory's.
- A page is tested if at least one of its results is its own, though the rest may be reused. A page
  that a tester only walked through is inferred, even on a journey.
- A conflict stops the reuse of every check's result for its variant at that version. It never ends,
  even if a result is corrected. A new version starts afresh.
- A conflict widens the sample to every page that shows its variant. Until testers reach those pages,
  the report calls them untested.
- Steps aren't assigned. Two testers who ask for the next one get the same, and both results count.
- A tester's second result for the same check, variant and page replaces their first, as far as rule 9
  allows, and the two don't conflict. Two testers who disagree about one page do, and the page counts
  as failing.
- Two failures' notes are compared byte for byte. Sending the same one again gives it a new time.
- A pass whose check no longer applies to its page gets 409, even if it lacks a note that it needs.
- Results for old versions and retired checks count toward an audit's 100,000.
- A check can't be edited. Retiring it takes it out of the guide, the findings and the barriers, but
  a conflict that it caused stays. Adding one reopens the pages that it applies to until it has a
  result, but asks for no new visits.
- A page that no check applies to is untested, even after a visit. A page that shows no variant
  doesn't stop an audit from being complete.
- A finding affects the pages where it was seen and those where it's inferred. A tie goes to the one
  with more pages left to test after a conflict, and then to the order of the inventory's pages and
  of the checks.
- A finding's example is the first page of the inventory where it was seen. It's a page that has gone
  or changed only if the failure was seen on no other.
- A failure that was seen only on a page that has gone or changed is left out of the findings once
  its variant has a conflict, since it then affects no page. `/findings/pages` still answers for it.
- A lead may add any account without asking, even one that has left.
- Someone who leaves or is removed loses access, and their results stay. Accounts can't be deleted.
- `/findings/pages` gives 404 if the page that `from` names has left the inventory.
- Any open check on one of its barrier's pages is a retest, even if there's no pass to reuse yet, or a
  conflict would have left it open anyway. The page's `reason` is then still `planned` or `conflict`,
  if one of those fits.
- The reply to `PUT /inventory` has only the planned pages, so it leaves out those added for a retest.
- A page's own pass counts for its version whenever it was recorded, even before the failure at
  another version.
- An empty `?status=` lists every barrier.
