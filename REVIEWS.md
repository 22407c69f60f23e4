# Reviews

Both bugs below have since been mended, and so have three of the cases: the inventory with no
components, the typo in a feature, and the second failure. The owner has kept the other cases, which
README.md lists under "Known limits".

## 2027-01-08, at aea0acb

I read the code, and tried these on the built server:

- 5,000 random steps in 100 audits, with marks, journeys, releases and two testers. The sample, the
  report, the findings and the barriers agreed with a separate model after each step.
- A stranger and each role, repeated writes, and odd text in names, paths, queries and cursors.
- A kill while 12 callers wrote, which lost nothing that had been acknowledged. Data reached through
  a link opens. A data file cut short, and a second server on the same data, are refused.
- 10,000 pages in 33 MB, with 200 checks and 4,000 findings, and 24 reads of it at once. The slowest
  reply by itself was `/barriers`, at 14 s with 500-byte paths, or 3 s with short ones. Recording
  slows as one check of one variant gathers results that agree, to 30 ms each at 20,000. I didn't
  fill an audit to 100,000 results.

### Bugs

**1. An account whose name is an email address can't be added, demoted or removed, and can't leave.**

Sign up `ann`, `kim@example.com` and `lee@example.com` with `POST /join`. Each gets 200 and a token.
lee creates an audit with the agency's key, and makes ann a lead. `GET /people` lists both. Then:

| Request | Right answer | What it gave |
|-|-|-|
| ann: `PUT /people/kim@example.com`, `{"role": "client"}` | 204 | 404, "Nobody has that name." |
| ann: `PUT /people/lee@example.com`, `{"role": "client"}` | 204 | 404, "Nobody has that name." |
| ann: `DELETE /people/lee@example.com` | 204 | 404 |
| lee: `DELETE /people/lee@example.com` | 204 | 404 |

README.md says that a lead gives an account a role or removes someone, and that everyone may remove
their own name. It puts no limit on names. As it is, a client who signs up with their address can
never be given the report, and nobody can take away lee's access: lee went on to remove ann, with
204. It's the same with `%40` for the `@`. `cleo@acme` and `Tom @ Acme` can't be added either.

**2. A client can see a withdrawn failure, if it caused a conflict.**

`/` and `/a` show nav 1 wide, and there's one check. tom passes it on `/`, fails it on `/a`, and then
withdraws that by passing it on `/a` with "Wrong build." The client asks for `/report`.

Nothing should show the client that failure: NOTES.md's rule 13 says that a client never sees a
withdrawn failure, and README.md says so too. But `conflicts` has the check's id and
`"failed_on": "/a"`, in a complete audit with no finding and no barrier. So the client learns which
check was failed and where, and can tell that it was withdrawn. The note and tom's name stay hidden.
That the conflict itself stays is right, by NOTES.md.

### For the owner to decide

Each of these follows README.md or NOTES.md, but could hurt a user. I saw each one happen.

- **A barrier can be `fixed` with a renamed page never retested.** nav 1 fails on `/` and `/pay`. A
  release brings nav 2, and renames `/pay` to `/checkout`. One pass on `/` completes the audit, and
  the barrier is `fixed`. README.md's warning is only about `gone`.
- **An inventory that has lost its components completes the audit.** Submit the same pages with
  `"components": []` and empty `shows`, as a broken export might. The client gets `is_complete: true`
  and no findings, with every page untested. The right inventory brings the findings back, but not
  the visits.
- **Rewording a check drops its failures.** It fails on `/pay`. The lead retires it and adds it again
  to mend a typo. One pass on `/` completes the audit, with no finding or barrier, and that pass is
  reused on `/pay`.
- **One slip sends testers to every page, even a marked one.** A tester fails a check that passed
  elsewhere, and withdraws that at once. Every page with that variant stays in the sample. If nobody
  can reach a marked one, the audit stays incomplete at that version (NOTES.md's open question).
- **A conflict about another check can hide a finding.** A check fails on `/pay`, which is then
  renamed, and the finding stays. Once two results for a different check of that variant disagree,
  the finding goes, though the version is the same. Its barrier becomes `to_retest`.

## 2027-01-08, a second review, at 390c3dc

**I found no new bug.** The code hasn't changed, so the two above are still open. I read it, and
tried on the built server what the first review doesn't list:

- Two audits filled to 100,000 results. One had 2,000 versions of a variant, the most features and
  the longest notes. Its `/results` gave each result once, and it restarted in 2 s. Its `/barriers`
  took 11 s, and the other reads under 3 s, before a release and after.
- A 31 MB inventory sent 40 times, and then by 8 callers at once, which took the server to 1.3 GB.
- 300 races between a release, a result, the check's retirement and the developer's removal.
- Data from the first version that recorded its layout (96e9163), with 40 audits. Only the guide or
  the report changed, in four that now have retests. That version then refuses the newer data.
- A data file that can't grow, and the data folder replaced while in use. Writes get 507 and 503, and
  none that was acknowledged was lost. `/healthz` still gives 200 in both cases.
- 29 odd account names, logging out, and README.md's example. Bodies that are cut short, doubled or
  wrongly encoded are refused, and so are fields that are misspelled or repeated.

Recording one check of one variant on 10,000 pages took 46 s while the results agreed, or 2 minutes
with the longest notes and long paths, but 6 s after a conflict. Testers who work by hand wouldn't
notice, so I don't count it. I didn't go past about 22,000 results that agree.

### For the owner to decide

These also follow README.md or NOTES.md, and I saw each one happen.

- **A typo in a feature hides a finding, and the audit stays complete.** nav 1 has the feature `menu`.
  It passes a check that's for every variant, and fails one that's for `menu`. The developer submits
  the same version with `menus`. The client gets `is_complete: true`, no findings, and a barrier
  that's `gone`. Nobody is asked to add a check, since the general one still applies.
- **A second failure erases the first one's note.** tom fails a check with "Trap", and then the same
  check on the same page with "Also no outline". "Trap" is gone, even from `/results`. NOTES.md says
  that a second result replaces the first, but rule 9 says that a failure never vanishes without a
  trace.
- **A conflict about another check can sink the worst finding.** The nav is on 100 pages and the
  footer on 2, and each fails a check. Two results for a different check of the nav then disagree. The
  nav's finding drops from 100 pages affected to 1, with 99 untested, and ranks below the footer's.
- **Two mistaken failures can't be withdrawn without a conflict.** tom, on the wrong build, fails a
  check on `/` and `/a`, and then withdraws both. The first withdrawal conflicts with the failure
  that's left, so `/b` goes untested and the audit reopens, though the pages never behaved differently.
- **A mistaken failure can't be withdrawn after a release.** Once nav 2 replaces nav 1, the pass for
  nav 1 gets 409. The client keeps seeing the note, and after the retest is told that a fault which
  never existed is `fixed`.
- **One conflict can make a large audit impossible to finish.** With a nav on 10,000 pages and 11
  checks, it needs 110,000 results. The audit filled with 910 pages untested. A second tester's
  failure on a page that had passed then got 409, so the pass stands.
