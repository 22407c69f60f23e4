# Reviews

## 2027-01-08, at aea0acb

I read the code, and tried these on the built server:

- 5,000 random steps in 100 audits, with marks, journeys, releases and two testers. The sample, the
  report, the findings and the barriers agreed with a separate model after each step.
- A stranger and each role, repeated writes, and odd text in names, paths, queries and cursors.
- A kill while 12 callers wrote, which lost nothing that had been acknowledged. Data reached through
  a link opens. A data file cut short, and a second server on the same data, are refused.
- 10,000 pages in 33 MB, with 200 checks and 4,000 findings, and 24 reads of it at once. The slowest
  reply by itself was `/barriers`, at 14 s with 500-byte paths, or 3 s with short ones. Recording
  slows as one check of one variant gathers results that agree, to 30 ms each at 20,000. I didn't
  fill an audit to 100,000 results.

### Bugs

**1. An account whose name is an email address can't be added, demoted or removed, and can't leave.**

Sign up `ann`, `kim@example.com` and `lee@example.com` with `POST /join`. Each gets 200 and a token.
lee creates an audit with the agency's key, and makes ann a lead. `GET /people` lists both. Then:

| Request | Right answer | What it gave |
|-|-|-|
| ann: `PUT /people/kim@example.com`, `{"role": "client"}` | 204 | 404, "Nobody has that name." |
| ann: `PUT /people/lee@example.com`, `{"role": "client"}` | 204 | 404, "Nobody has that name." |
| ann: `DELETE /people/lee@example.com` | 204 | 404 |
| lee: `DELETE /people/lee@example.com` | 204 | 404 |

README.md says that a lead gives an account a role or removes someone, and that everyone may remove
their own name. It puts no limit on names. As it is, a client who signs up with their address can
never be given the report, and nobody can take away lee's access: lee went on to remove ann, with
204. It's the same with `%40` for the `@`. `cleo@acme` and `Tom @ Acme` can't be added either.

**2. A client can see a withdrawn failure, if it caused a conflict.**

`/` and `/a` show nav 1 wide, and there's one check. tom passes it on `/`, fails it on `/a`, and then
withdraws that by passing it on `/a` with "Wrong build." The client asks for `/report`.

Nothing should show the client that failure: NOTES.md's rule 13 says that a client never sees a
withdrawn failure, and README.md says so too. But `conflicts` has the check's id and
`"failed_on": "/a"`, in a complete audit with no finding and no barrier. So the client learns which
check was failed and where, and can tell that it was withdrawn. The note and tom's name stay hidden.
That the conflict itself stays is right, by NOTES.md.

### For the owner to decide

Each of these follows README.md or NOTES.md, but could hurt a user. I saw each one happen.

- **A barrier can be `fixed` with a renamed page never retested.** nav 1 fails on `/` and `/pay`. A
  release brings nav 2, and renames `/pay` to `/checkout`. One pass on `/` completes the audit, and
  the barrier is `fixed`. README.md's warning is only about `gone`.
- **An inventory that has lost its components completes the audit.** Submit the same pages with
  `"components": []` and empty `shows`, as a broken export might. The client gets `is_complete: true`
  and no findings, with every page untested. The right inventory brings the findings back, but not
  the visits.
- **Rewording a check drops its failures.** It fails on `/pay`. The lead retires it and adds it again
  to mend a typo. One pass on `/` completes the audit, with no finding or barrier, and that pass is
  reused on `/pay`.
- **One slip sends testers to every page, even a marked one.** A tester fails a check that passed
  elsewhere, and withdraws that at once. Every page with that variant stays in the sample. If nobody
  can reach a marked one, the audit stays incomplete at that version (NOTES.md's open question).
- **A conflict about another check can hide a finding.** A check fails on `/pay`, which is then
  renamed, and the finding stays. Once two results for a different check of that variant disagree,
  the finding goes, though the version is the same. Its barrier becomes `to_retest`.
