# Reviews

## 2027-01-07, at 936d6e0
**No bug was found.** All of this was tried on the built server:
- 2,500 random filters and policies with odd names, against a separate model. The gaps, counts,
  violations, verdicts, repairs and sources agreed, and those still stored were the same after a kill.
- Repeated and unknown fields, numbers and bodies at their limits, bad queries and bad settings.
  A rename and `PUT` accepted the same ones among 2,134 odd names. README's build script works.
- Each of a team's routes as a stranger, another team's member and key, and a removed member and
  their key. Repeats under an idempotency key, and a deleted account's keys and invitations.
- Eight callers renaming 60 pending filters through eight kills and stops. None was lost or copied,
  and all were scanned. Data from the first finished build (10733be) upgraded, with scans pending.
- The largest filters, 24 downloads at once, stalled clients, and servers of 128M, 400M and 600M
  filled to their capacity and restarted. Deleting an account with 19 million entries took under 1 s.
- A second server on the same data, and a journal cut in half. Both refuse to start.

### For the owner to decide
README.md or NOTES.md names each of these gaps, or part of it, and each could hurt a user.

1. **A routine that's spelled two ways can pass a policy.** In README's first example, deny all of
   `x86_64`, call i386's number 11 `sys_execve`, and block `execve`. The verdict is `pass`, with no
   warning, though i386's call is allowed. Should the summary name the tokens that don't list a
   blocked routine?
2. **Replies kept for idempotency keys can fill the memory.** At 128M, one team's four keys renamed a
   small filter to its own name, each time with a new `Idempotency-Key`. They got 507 `memory` after
   153,321 requests, in 82 s. With that filter deleted and the server restarted, every `PUT` by
   another team got 507 too. README's advice to delete filters doesn't free these replies, which the
   library keeps for a day. Should they be limited for each team?
3. **Filters that are nearly all tokens also block other teams' renames and downloads.** The owner has
   settled that they can fill the memory. At 600M and the default capacity, 14 accounts did so with
   26,227 of them, in under a minute. Another team's 1.9 MB filter then got 507 `memory` for a rename,
   and 503 for `gaps.csv`. README mentions the first, but not the second. Is that still acceptable?
4. **A trap hides a gap.** With `trap` for `deny` in README's first example, there are 0 gaps, though
   `execve` is still allowed two other ways. That follows the spec, and a policy does find them.
5. **Turns are by team, so an account with 20 teams gets 20 turns.** Behind 8 such accounts, with four
   slow scans for each team, another team's small scan waited 35 s.
6. **A sheet can have a `'` inside a cell,** where NOTES.md mentions only a leading one. The reason
   `needed by:\n- old loader` comes out as `needed by:\n'- old loader`, and `ok;+1 from security` as
   `ok;'+1 from security`. That's the CSV library's guard against formulas, but a script that compares
   reasons won't expect it. `source` has them as they were written.
