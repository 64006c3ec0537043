# Notes

## Open questions
None.

## Rules that must always hold
1. Every gap that we're shown is real: the same routine is denied one way and allowed another. No
   allowed call is listed twice.
2. No gap is missed. The scan tries every declared token and every number from zero to the table's
   maximum, with bit 30 clear and set.
3. A call gets the action of the first rule that matches it, or else the default. But a token that
   the table doesn't declare is always denied, whatever the rules say.
4. The gaps, the verdict and the violations that we get are those of the filter and policy as we
   last submitted them, never an older one's.
5. The verdict is `pass` just when every allowed call that reaches a blocked routine is waived. The
   sheet lists every violation once, and nothing else.
6. A repaired filter passes its policy, and every call but the unwaived violations keeps its action.
7. A filter that was accepted gets scanned, despite a crash or a rename, and our unchanged filter is
   accepted again. Both hold however many filters and idempotency keys other teams send, even with
   the costliest policies.
8. No submission takes the total of entries above the server's capacity, or the number of filters
   above its limit, or raises either while it's above. One that's refused leaves our old filter and
   its gaps as they were.
9. A rename never loses, copies or overwrites a filter, and changes only its name. One that's
   refused changes nothing.
10. Nobody outside our team can see or change our filters or their names, or our policies, gaps,
    violations, members or keys. A session without its password can't give anyone access that
    outlasts it.
11. When there's a join code, nobody gets an account without it.
12. No secret is logged, even if it's sent in a path where an id belongs.

## Other rules
- A number with bit 30 set that reaches no routine is scanned and counted, but is never in a gap.
- Tokens, routines and filters' names are compared exactly, so `X86_64` isn't `x86_64`.
- The table's maximum is the highest number that it lists for any token.
- A table may give the alternate ABI to any number of its tokens, or to none.
- A table that lists a token twice, or a number twice for one token, is refused.
- A rule for an undeclared token is accepted, and has no effect.
- Gaps come in the table's order of tokens, then by number. The denied call beside each is the first
  in that order.
- A sheet begins with a byte-order mark. Where a `'` is put at the start of a cell or inside it, to
  keep it from running as a formula, the cells in its row are quoted.
- Only a filter's latest submission, with its policy and its results, is kept.
- A rename is refused first for an outsider (404), then for a bad body (400), then for a filter that
  doesn't exist (404), and last for a name that's taken (409).
- `"policy": null` gets 400, and so does an empty `?action=`.
- A waiver's reason is kept as it's written, even if it's only spaces.
- A repair is measured as it's sent, which is without whitespace. It isn't checked against the
  team's quota until it's put.
- A `PUT` gets 507 `server_full` after 401, 404 and 400, and before a quota's 409.
- All of a team's members have the same rights, including removing each other. An outsider gets 404.
- Making an invitation or a key is refused first for a team's key (401), then for a bad body (400),
  an outsider (404), a wrong password (403) and a quota (409). After about five wrong passwords,
  further tries wait or get 429.
- When a member leaves or is removed, the keys that they made and all open invitations end.
- A team is deleted, with its filters, when its last member leaves. Deleting an account waits up to
  10 s for that, and if the disk is too slow, it happens after the reply.
- A member can be in 20 teams. A team can have 500 members, 500 open invitations, 100 keys and 100
  filters, which have 1,000,000 entries in all. Going over gets 409.
- Large uploads and downloads share a sixteenth of the memory limit. Past that, an upload waits its
  turn, and gets 503 after 30 s. A download gets 503.
- Sheets and repairs take turns at being built: one for each 256M of the memory limit, but at least
  one and no more than there are cores. One that has waited 20 s gets 503.
- A join code is compared exactly, spaces included. While there's one, a `POST /join` whose body
  can't be read gets 403 `bad_join_code` too.
- A team with 500 scans waiting gets 429 for another. Those that share a job don't count.
- Two scans run at a time, unless they'd need over an eighth of the memory limit together. One that
  fails, as on a full disk, stays pending and is tried again.
