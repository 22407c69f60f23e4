# Notes

## Rules that must always hold

1. **Coverage.** Every variant is on a page of the sample, and so is every page of a journey, even
   if that takes a page marked `skip`. But a marked page is planned only if it's on a journey, or
   shows a variant that's on no unmarked page and on no page of a journey.
2. **Reuse.** A result is reused only for the same check of the same variant, at the same version. A
   pass is never reused on a page where that check of that variant has a saved failure, at any
   version. An open check there is a retest, and its page is in the sample, marked or not.
3. **Conflicts.** Once two results for a variant disagree, none of its results is ever reused at
   that version, and every page that shows it joins the sample, marked or not. The conflict is saved
   along with the result that caused it.
4. **The guide.** Testers are asked for each check that applies and has no result, and for no other,
   but for none once the audit is full. The guide says `done` just when the audit is complete.
5. **Completion.** An audit is never complete while a page of its sample lacks a visit or has an
   open check, a variant has no check, a barrier is `to_retest`, or every page is untested. A visit
   lapses just when its page is removed or shows something new, including a new version.
6. **The report.** Each page is exactly one of tested, inferred and untested, and the counts add up.
   A page is never called tested unless a tester has visited it and run one of its checks there.
7. **Findings.** No failure on the site is left out of the findings, made up or listed twice, and
   those that affect more pages come first. No inventory is accepted that takes a check away from a
   version that has failed it.
8. **Barriers.** Every barrier is listed once, with one status, and the counts add up. Withdrawn
   failures and retired checks make none. A barrier is never called fixed unless a tester has passed
   it on every page where it failed and still applies, at each version now shown there.
9. **Failures.** A tester's failure never vanishes without a trace. The pass that replaces it has a
   note, and keeps the failure's note and time until that tester fails the check there again. A
   failure replaces one with a different note only if it has `"replace": true`.
10. **People.** Only an audit's own people can see it, and each changes only what their role allows.
    Only a lead changes anyone else's place. Anyone who can sign up can be given a role, and anyone
    in an audit, except its last lead, can be removed or leave.
11. **Clients.** A client never sees a tester's name, a pass's note or a withdrawn failure, even one
    that caused a conflict.
12. **The agency's key.** Nobody creates an audit without it, and it never appears in a reply, a log
    or the saved data.

## Other rules that a user would notice

### Accounts and people

- A name with an `@` gets `bad_name` even if it's taken, or its password is too short.
- `POST /audits` looks at the key before the body, and on a repeat of an `idempotency-key` too. The
  key is compared byte for byte, so one that begins or ends with a space can never be sent.
- A lead may add any account without asking, even one that has left.
- The results of someone who leaves or is removed stay. Accounts can't be deleted.

### Inventories and checks

- An inventory's names, versions and paths are compared exactly as they're spelled.
- If an inventory with no components has another fault too, such as a page that shows a variant, its
  400 names that other one.
- Each inventory gets a new sample, so the planned pages may change. Results and conflicts carry
  over, whatever is marked, and apply again if an old version comes back. A result may be reused
  after its page is gone.
- The reply to `PUT /inventory` leaves out the pages that a conflict or a retest has added.
- `hides_failure` counts a failure on any page, even one that has gone.
- A marked page that has to be planned stands in for all that it shows, so no other page is planned
  for those variants. It comes after the unmarked planned pages, unless it's on a journey.
- `"skip": null` gets 400, as a string or a number does.
- A check can't be edited. A conflict that it caused stays when it's retired. Adding one reopens the
  pages that it applies to until it has a result, but asks for no new visits.

### Testing

- The guide asks for each check once, on the first page that needs it, and again for each retest. It
  doesn't look for conflicts, so a lone tester who only follows it finds one only by a retest.
- Steps aren't assigned. Two testers who ask for the next one get the same, and both results count.
- A visit names only its page, and counts for what the page shows when the visit is recorded, even
  if the tester saw an earlier inventory's.
- A tester's second result for the same check, variant and page replaces their first, as far as rule
  9 allows, and the two don't conflict. Two testers who disagree about one page do, and the page
  counts as failing.
- Two failures' notes are compared byte for byte. Sending the same one again gives it a new time.
- `"replace": null` gets 400, as a string or a number does, and on a pass too.
- A pass whose check no longer applies to its page gets 409, even if it lacks a note that it needs.
- Results for old versions and retired checks count toward an audit's 100,000.

### The report, the findings and the barriers

- A page that shows no variant doesn't stop an audit from being complete.
- A finding affects the pages where it was seen and those where it's inferred. Findings that tie on
  affected and untested pages are in the order of the inventory's pages, and then of the checks.
- A finding's example is the first page of the inventory where it was seen.
- `/findings/pages` still answers for a failure that a conflict has taken out of the findings. It
  gives 404 if the page that `from` names has left the inventory.
- Any open check on one of its barrier's pages is a retest, even if there's no pass to reuse yet, or
  a conflict would have left it open anyway. The page's `reason` is then still `planned` or
  `conflict`, if one of those fits.
- A page's own pass counts for its version whenever it was recorded, even before the failure at
  another version.
- An empty `?status=` lists every barrier.
