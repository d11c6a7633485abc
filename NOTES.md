# Notes

## Open questions
None.

## Rules that must always hold
1. A withdrawal found in any fragment is never undone by an older grant.
2. Loading the same fragments in any order gives the same directory.
3. If a missing stretch could have changed a department, only its essential grants work until a supervisor confirms it, or grants more in an emergency.
4. Emergency grants end on the return to the main site, unless someone explicitly keeps them.
5. The return never quietly gives back access that either site is known to have withdrawn. It's listed as a conflict.
6. Only a supervisor confirms a department, makes an emergency change, keeps or cancels an emergency grant, or bars someone or lifts a bar.
7. What the service has acknowledged survives a crash.
8. A withdrawal is never undone by a disputed entry, or by a snapshot that the journal shows to be older than it.
9. A department is never `confirmed` while it has a lost change that came to light after its confirmation.
10. No grant of a barred person works, whatever is loaded, confirmed, kept or returned, until a supervisor lifts the bar.
11. Barring and lifting change nobody else's access, and lifting undoes no withdrawal.
12. A person's page, the department pages and `GET /access` always agree.
13. A correction of the journal's end loses no entry, emergency change or bar.
14. A refused correction changes nothing.
15. A refused fragment or return changes nothing.
16. Cancelling an emergency grant gives nobody access, and takes away only what that grant gave.
17. A fragment that keeps a recovery within README.md's limits is never `journal_too_large`.

## Other rules
- The journal is one sequence of numbered entries, each of which grants or withdraws one permission of one person in one department. Someone who leaves takes one entry for each grant.
- A withdrawal wins a tie with a grant or a snapshot of the same number.
- A grant numbered up to the snapshot is ignored if the snapshot lacks it, since the snapshot would have it if it still stood. If the snapshot has it, that entry can undo an earlier withdrawal.
- The snapshot by itself outweighs an earlier withdrawal only while some number after that withdrawal, up to and including the snapshot's, has no entry in any fragment. For this, a disputed entry is still an entry, and a link or a checkpoint isn't one.
- If fragments disagree about a number, it's disputed for good, and counts as missing if it's after the snapshot.
- A granting entry at a disputed number undoes no withdrawal. Where several entries grant the same thing, only the newest counts. A disputed grant is replayed if no fragment withdraws it, and a disputed withdrawal always is.
- A link or a checkpoint clears nothing for a department if another fragment shows a change where it says that there was none. A checkpoint that's wrong about one department still clears the others.
- Links and checkpoints that name the same change of a department stand or fall together. Say that the lab has an entry at 13, and checkpoints at 12 and at 13 both give its latest as 3. The second is contradicted, so neither clears anything, and the lab is limited for a missing 11 and 12.
- The highest `journal_end` counts, and only while no entry, checkpoint or snapshot is past it.
- A fragment whose `journal_end` is below `snapshot_at` is refused as `end_before_snapshot`. That comes after `recovery_is_over`, and before `journal_too_large`.
- Only an operator corrects a `journal_end`, and only downward, from the one that the recovery's page shows to one that no entry, checkpoint or snapshot is past. The revision goes up by one.
- A correction puts `right` in place of just the mistyped number, however many fragments gave it. Any other `journal_end` still counts, so with ends of 110 and 10300, correcting 10300 to 103 leaves 110, which can be corrected in turn. So can `right`.
- A fragment that's loaded after a correction counts as usual, even if it has the same mistyped end.
- A recovery that was saved before the service knew of corrections has only the highest of the ends that it was given by then.
- A correction neither ends nor narrows a confirmation. If numbers that the supervisor had in doubt go missing again, it still covers them.
- The essential set is declared once, for all departments. It never gives a permission to someone who lacks it.
- Only a limited department can be confirmed, and only if no fragment was loaded, and no end corrected, since the supervisor's review.
- A confirmation ends if a later fragment has a new grant in the department: an entry that's newer than the snapshot, and than any known entry that makes the same grant. That's so even if it changes nobody's access, or the order of fragments would matter. It also ends if a number after the snapshot becomes disputed, unless that was ruled out for the department, or past the journal's end, when it was confirmed. And it doesn't count while there's a missing stretch that it didn't cover. So the order of fragments doesn't matter, but whether one came before or after a confirmation does.
- A department's *lost changes* are the missing numbers, disputed ones included, that any entry, link or checkpoint gives as its changes. A confirmation doesn't count while there's one that the department didn't have when it was confirmed, whether or not the journal's end was known then. The supervisor can confirm again. If the entry turns up instead, the confirmation counts again, unless it has ended.
- A confirmation that was saved before the service knew of lost changes allows for those that were known before the upgrade. It still doesn't count while there's a missing stretch that it didn't cover, so the upgrade lifts no limit.
- Any supervisor acts for any department.
- An override needn't name its withdrawal. It overrides whichever one stands when it's made.
- An emergency grant stops while a withdrawal stands that's newer than any its supervisor overrode. One that was undone when the grant was made wasn't overridden, even with `overrides_withdrawal`. The grant works again if a still newer entry undoes the withdrawal.
- An emergency withdrawal outweighs every grant in the journal, and applies again when an emergency grant over it ends.
- Once an emergency grant is cancelled, access, flags, refusals and the merge report are as if there were none, kept or not. Any earlier withdrawal applies again, and no earlier emergency grant does.
- Cancelling works even if the holder is barred, or a journal withdrawal has stopped the grant. It's refused as `recovery_is_over`, or else as `no_emergency_grant` if none was made, or it was already cancelled, or an emergency withdrawal ended it.
- The pages still list a cancelled grant. `GET /emergency` shows it as it was, even its `kept`, and with `cancelled`, until a new emergency grant or withdrawal replaces it.
- Keeping has to come before the return. It applies to one emergency grant, and not to a later one in its place.
- A kept grant that a fragment's withdrawal has stopped is listed as a conflict on the return, and doesn't work.
- Any valid name can be barred. A name in a path that isn't valid is `not_found`.
- Until the return, every grant of a barred person is `barred`, known or not. Making or keeping an emergency grant for them is refused as `barred`, ahead of any other 409 but `recovery_is_over`. Emergency withdrawals and fragments are still accepted.
- A bar erases nothing. Once it's lifted, each grant has the status that the other rules give it, emergency and kept grants included. Barring the person again replaces the lifted bar.
- Barring and lifting change no revision, confirmation or list of departments, and bars count toward no size limit.
- Someone who isn't barred is `maybe_left` if a journal withdrawal of theirs stands next to a missing number, and they still have a grant that's `held`, `limited` or `emergency`. Only each grant's newest withdrawal counts. One that an emergency grant overrides still stands. A number is missing just when the recovery's page lists it so. The flag changes no access.
- They're also `maybe_left` if they have a grant that's `emergency`, a journal withdrawal of theirs stands, and the snapshot and journal alone leave them no grant. So one that only a supervisor withdrew still counts as left to them.
- On the return, a barred person's grant that the main directory has, or that a supervisor kept, is the conflict `holder_barred`. Their other grants have the usual statuses, and their flag stays, even after the close.
- A kept grant is the conflict `holder_left` if the snapshot or any entry names its holder, and the main directory has no grant of theirs that counts. Any entry will do, even one that withdraws, is disputed or is older than the snapshot. A grant doesn't count if a journal withdrawal of it stands, unless a supervisor overrode that withdrawal and kept the grant. This also applies to a recovery that returned under an older build.
- A grant has one kind of conflict. A withdrawal's comes first, then `holder_barred`, and then `holder_left`.
- The withdrawal wins a conflict, even where the main site may have granted it again in a missing stretch.
- A main directory that's behind the snapshot or the known journal is refused. Failing that, one whose `directory_at` equals `snapshot_at` is refused as `end_not_known` while the page's `journal_end` is null. A later one needs no end.
- After the return, no more fragments or changes are accepted, not even a withdrawal. Access is answered from the merged directory until the recovery is closed, so close it once its callers have moved back.
- A fragment that doesn't fit, or that ends before the snapshot, is refused whole, so the rules above hold for those that were accepted. No fragment is removed.
- Recoveries are independent of each other, and none is ever deleted. To replace a wrong snapshot, close the recovery, open another, and load the fragments and make the emergency changes and bars again.
