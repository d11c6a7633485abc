# Reviews
The first review's bug, and gaps 1, 11, 13 and 14, have since been dealt with. NOTES.md has their rules.

## 2027-01-08, at 3e70a83
One small bug, at a size limit. None in correcting a journal's end.

### What was tried, on the built server
- 1,500 random recoveries of 24 changes each, with honest and false fragments, and about 100 kills and restarts. After each change, the pages, statuses and refusals matched a throwaway model of NOTES.md.
- Strangers and wrong roles, odd JSON, names and numbers, repeats with and without an idempotency key, and README.md's failover.
- 150 races of two corrections, a fragment, a confirmation and a return.
- Data from the build before corrections, each data file cut short, data behind a link, and a second server on the same data.
- Five shapes of the largest recovery, among them one department, one person and 400,000 disputes. No request took over 1.5 s. The slowest restart took 16 s.

### Bug: a journal within the limits is refused, so a withdrawn grant still works
**Input.** Open a recovery at 0, with no grants and `chart` essential. Entry n is about `chart` for person `p{n % 200000}` in department `d{n % 2000}`. It grants if n is at most 200,000, and otherwise withdraws. Its `previous` is n - 2000, or 0 for a department's first entry. Load entries 1 to 398,000 in fragments of 2,000, and then 398,001 alone.

**Right answer.** 204, and p198001's chart in d1 is `withdrawn`. README.md allows 200,000 grants and 400,000 changes, and these fragments name 398,001. A `previous` of 0 says that there was no earlier change.

**What it did.** 409 `journal_too_large`, and the grant is `held`. With each `"previous": 0` left out, 400,000 entries load. So this only hurts a journal that's within about 1% of the limit.

### For the owner to decide
Each of these was seen, follows the written rules, and could hurt a user. Unless it says otherwise, the snapshot is the one in TICKET.md: at 102, with Ann's essential chart and her prescribe in icu, and Cy's order in lab.

1. **A mistyped `snapshot_at` hides withdrawals.** Open at 10200 for 102. Load `journal_end` 103, and entry 104, which withdraws Ann's chart. Her chart is `held`, and she has no flag. The end, which contradicts the snapshot's number, gets 204 and is dropped. Should an end below the snapshot be refused, or shown?
2. **A confirmation keeps the reach of an end that was corrected.** Load 103 with the end 10300, confirm lab, correct to 103, and then load the end 110. Lab is `confirmed` and Cy's order is `held`, with 104 to 110 missing. Had lab been confirmed under an end of 105, it would be `limited`. Likewise, a confirmation made before any end is known still counts when 103 to 499 turn out to be missing. Should a correction narrow a confirmation?
3. **A correction that's too low lifts limits, with no supervisor.** With entry 103 and a true end of 110, correct 110 to 103. Cy's order goes from `limited` to `held`, and a main directory at 103 is accepted. After an upgrade an honest correction can do this: ends of 110 and 10300 given to the older build, and then 10300 corrected to 103, leave nothing missing. The new build alone would leave 104 to 110.
4. **The same slip in a checkpoint or an entry is still a dead end.** With a checkpoint `at` 10300, the correction is `journal_goes_further` and the true return is `main_is_behind`. A grant of Ann's chart that's misnumbered 10300 also outweighs its withdrawal at 104.
5. **A wrong main directory is final.** A return with no grants gets 204. Everyone is locked out, essential grants included, the merge report is empty, and a second return is `recovery_is_over`.
6. **A bad line in the tokens file keeps a revoked token working.** Sam's was removed in the same edit, and still worked until that line was mended.
7. **A bar can't be made or lifted after the return,** though access is answered until the close.
8. **Loading the mistyped fragment again undoes its correction.** The page then shows the end 10300 beside the correction of it.
9. **A stopped emergency grant can start again by itself.** Give Dee an emergency `order` in er. Entry 103 withdraws it, and 105 grants it. It's `emergency` again, though er is limited and no supervisor overrode 103.

These were seen too, but an earlier ticket settled them:
- The snapshot outweighs a withdrawal that links show it to predate. With Ann's prescribe withdrawn at 100, and icu's entry 102 linked to 100, it's `held` while 101 is lost, and is no conflict on the return. Rule 8 in NOTES.md reads as if this couldn't happen.
- A disputed grant of an essential permission works, and a checkpoint that's wrong about icu still clears lab.
- An override that's sent again undoes another supervisor's withdrawal made in between.
- A full recovery refuses a fragment's withdrawals, nothing can be withdrawn after the return, and a withdrawal wins a conflict with a much newer main directory.

## 2027-01-08, at 8d90c80
No new bug. This review looked where the one above didn't. The code is the same, so that one's bug and gaps are still open.

### What was tried, on the built server
- Full memory, by `STET_MEMORY`, and failing writes, by a limit on file size. Not a disk that's really full, nor a clock set back.
- 1,000 random recoveries, begun on three older builds (0ea3ae1, d2db867 and 0fc1511), and finished on this one. With an honest journal, each `complete` department had just what the main site had. No confirmation answered for a lost change that came to light after both it and the upgrade.
- 80 kills, 21 of them during an opening, a fragment or a return. Nothing that was acknowledged was lost.
- All three lists, in pages of 1, 7 and 200, over 488 odd names, and with restarts between pages.
- Up to 200 callers at once on large recoveries, entries sent one at a time, and journal numbers of 16 digits. No request failed. With all 200,000 grants in one department, 16 readers of its page held up `GET /access` for as much as 3 s.
- Repeated keys in a query or a checkpoint, and hashed tokens, comments and CRLF in the tokens file.
- The data replaced by a copy while in use. Writes then get 503. A bar sent at once after the whole folder was swapped got 200, and wasn't in the copy. Two seconds later it's refused.

### For the owner to decide
Each of these was seen, breaks no written rule, and could hurt a user. The snapshot is the same as above, and the numbers go on from there.

10. **With memory full, even a withdrawal, a bar or a close can be refused.** With `STET_MEMORY=1G`, open the snapshot. Then open and close drills of 20,000 grants, with 40-character people in 200 departments, until one is refused, at about the 250th. Emergency withdrawals and bars still work. After a restart both get 507. In a recovery with 200,000 gaps the close got 507 too, and its grants stayed `held`. With 400,000, `GET /access` got 503, while `/healthz` said `ok`. Raising `STET_MEMORY` cured it. README.md warns about drills, but doesn't name that setting. Should a closed recovery give back its memory?
11. **Ending an emergency grant takes the person's own grant with it.** Cy's order is `limited`, so give it to him in an emergency, and withdraw it when his shift is over. Load `journal_end` 102, so that nothing is missing. His order is `withdrawn`. On the return it's `withdrawn_in_emergency`, so README.md says to remove it from the main site. Should there be a way to end just the emergency grant?
12. **A lifting that's sent again lifts someone else's later bar.** Sam bars Ann and lifts it. Tom bars her, as dismissed. Sam's lifting is repeated, with no idempotency key, and gets 204. Her chart is `held`. Should a lifting name its bar?
13. **A leaver's emergency grant goes on working, with no flag.** Give Ann an emergency `order` in er, and keep it. Load 103 and 104, withdrawing both of her grants, with the end 104. Her order is `emergency`, and her flag is null. Return with a directory that still has her chart. The chart is a conflict, but it stops `holder_left`, so her order is `kept`, and README.md says to add it to the main site.
14. **The old snapshot is accepted as the main directory.** With no fragment loaded, return at 102 with the snapshot's grants. Cy's order goes from `limited` to `held`, with no supervisor and no conflict, and can no longer be withdrawn. Should a return need a known `journal_end`?
15. **A snapshot that missed a grant loses it, even with the whole journal.** Entry 101 withdraws Bo's chart in icu, 102 grants it again, and the end is 102. The backup read his row between the two. Icu is `complete`, and his essential chart is `withdrawn`. The true main directory gets the conflict `withdrawn_in_journal`, though the journal's last word is a grant.
16. **A misspelled department in a checkpoint withdraws a grant.** Entry 103 withdraws Ann's chart, and 104 grants it again. Load a checkpoint that gives 104 as the latest of `icy`. It gets 204, and her chart goes from `held` to `withdrawn`, and is a conflict on the return.
17. **A close before the return is accepted, and is final.** Everyone is locked out, the return is refused, and there's no merge report for what was kept.
18. **A review doesn't go stale when a bar is lifted.** Sam reviews icu while Ann is `barred`. Tom lifts the bar. Sam's confirmation is accepted, and her prescribe is `held`.
19. **`GET /emergency` can mislead.** An entry from long before the snapshot, such as a withdrawal at 5, stops a kept emergency grant, and the list still shows it as kept. And an emergency withdrawal erases the reason for the override before it, which the log doesn't have either.
