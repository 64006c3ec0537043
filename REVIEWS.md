# Reviews

The owner has settled every point that the two reviews below left to decide. Those on idempotency
keys, filters that are nearly all tokens, a logged secret and a stolen session have been fixed, and
the program stays as it is on the rest.

## 2027-01-07, at 936d6e0
**No bug was found.** All of this was tried on the built server:
- 2,500 random filters and policies with odd names, against a separate model. The gaps, counts,
  violations, verdicts, repairs and sources agreed, and those still stored were the same after a kill.
- Repeated and unknown fields, numbers and bodies at their limits, bad queries and bad settings.
  A rename and `PUT` accepted the same ones among 2,134 odd names. README's build script works.
- Each of a team's routes as a stranger, another team's member and key, and a removed member and
  their key. Repeats under an idempotency key, and a deleted account's keys and invitations.
- Eight callers renaming 60 pending filters through eight kills and stops. None was lost or copied,
  and all were scanned. Data from the first finished build (10733be) upgraded, with scans pending.
- The largest filters, 24 downloads at once, stalled clients, and servers of 128M, 400M and 600M
  filled to their capacity and restarted. Deleting an account with 19 million entries took under 1 s.
- A second server on the same data, and a journal cut in half. Both refuse to start.

### For the owner to decide
README.md or NOTES.md names each of these gaps, or part of it, and each could hurt a user.

1. **A routine that's spelled two ways can pass a policy.** In README's first example, deny all of
   `x86_64`, call i386's number 11 `sys_execve`, and block `execve`. The verdict is `pass`, with no
   warning, though i386's call is allowed. Should the summary name the tokens that don't list a
   blocked routine?
2. **Replies kept for idempotency keys can fill the memory.** At 128M, one team's four keys renamed a
   small filter to its own name, each time with a new `Idempotency-Key`. They got 507 `memory` after
   153,321 requests, in 82 s. With that filter deleted and the server restarted, every `PUT` by
   another team got 507 too. README's advice to delete filters doesn't free these replies, which the
   library keeps for a day. Should they be limited for each team?
3. **Filters that are nearly all tokens also block other teams' renames and downloads.** The owner has
   settled that they can fill the memory. At 600M and the default capacity, 14 accounts did so with
   26,227 of them, in under a minute. Another team's 1.9 MB filter then got 507 `memory` for a rename,
   and 503 for `gaps.csv`. README mentions the first, but not the second. Is that still acceptable?
4. **A trap hides a gap.** With `trap` for `deny` in README's first example, there are 0 gaps, though
   `execve` is still allowed two other ways. That follows the spec, and a policy does find them.
5. **Turns are by team, so an account with 20 teams gets 20 turns.** Behind 8 such accounts, with four
   slow scans for each team, another team's small scan waited 35 s.
6. **A sheet can have a `'` inside a cell,** where NOTES.md mentions only a leading one. The reason
   `needed by:\n- old loader` comes out as `needed by:\n'- old loader`, and `ok;+1 from security` as
   `ok;'+1 from security`. That's the CSV library's guard against formulas, but a script that compares
   reasons won't expect it. `source` has them as they were written.

## 2027-01-07, at 94a48da
**No bug was found.** This review looked where the one above didn't, also on the built server:
- Odd JSON (fractions, exponents, escaped duplicates, half surrogates), odd numbers for `evaluate`,
  sheets' file names, pipelined and cut-off uploads, and a `JOIN_CODE` that isn't UTF-8.
- Ten memory limits from 32M to 1G, each sent large filters until it refused one, and then
  replacements, downloads of up to 43 MB and a kill. At 600M, filters of six other shapes too.
- Starting on more data than fits, and writes that fail as on a full disk. Deleting, revoking keys and
  removing members still worked, and the pending scan finished once the disk had room.
- Upgrades from 88e3185, c02989d and 6d60e47, with about a million entries at 600M. The summaries,
  sheets and sources stayed the same.
- 1,731 large replacements through 25 kills, and 2,000 scans of 400 teams through one. None was lost.
- Sixteen callers at once against one invitation, and against the quotas on teams, members,
  invitations, keys and filters. 150 races of two members leaving and removing each other, 50 of them
  with a kill, left no key or filter behind. Deleting an account ten minutes after logging in.
- Data with a file missing, a bit flipped, the journal replaced while in use, or behind a link. The
  server either refused to start or had every filter.

### For the owner to decide
None of these breaks a stated rule, but each could hurt a user. The six above are still open.

1. **Revoking a key by its secret writes the secret to the log.** `DELETE /teams/:team/keys/:key`
   takes the `id`, as README says, but the field named `key` is the secret. Sending that got 404, the
   key still worked, and the audit log then had it in full. Should the log leave it out?
2. **A stolen session can take a team for good.** Making a key needs the password, but inviting
   doesn't. With only Ann's session, Eve invited her own account. After Ann logged out, Eve made a key
   and removed Ann, who then got 404, and whose key got 401. NOTES.md gives all members the same
   rights. Should inviting or removing need the password too?
3. **A small scan, or a replaced one, waits as long for its turn as a slow one.** Eight other teams
   kept sending filters that take 0.6 s each. README's first example, put once, was then done in 0.4 s.
   Put 100 times under one name, it took 67 s, though only the last needed a scan. Under 99 names it
   took 272 s. Should replaced submissions stop waiting, or turns go by time?
4. **A full server refuses a repair,** as NOTES.md allows. With `MAX_ENTRIES=7` and README's example
   and policy stored, putting `repaired` got 507 `server_full`, since it has one more rule. So other
   teams' data can keep a team's build failing.
5. **When memory is full, logging in can fail too.** With 983,000 entries and a restart at 240M,
   `POST /login` got 507 `memory`. README's advice to delete filters then works only for a team that
   still has a session or a key. The operator has no route for it, and has to raise the limit.
6. **A slow download can be cut off after its 200,** where NOTES.md mentions only 503. At 600M, when
   three clients read a 24 MB sheet at 100 KB/s, each new one reset an earlier one's connection. At
   2 MB/s the first finished, and the others got 503. That's the library's way of making room, but a
   script that ignores curl's exit code would keep part of a sheet.
