# Notes
README.md explains the words that are used here.

## Open questions
None.

## Rules that must always hold
Comments in src/ cite these by number.

1. A withdrawal found in any fragment is never undone by an older grant.
2. Loading the same fragments in any order gives the same directory.
3. If a missing stretch could have changed a department, only its essential grants work until a supervisor confirms it, or grants more in an emergency. It's never `confirmed` while it has a lost change that came to light after its confirmation.
4. Emergency grants end on the return to the main site, unless someone explicitly keeps them.
5. The return never quietly gives back access that either site is known to have withdrawn. It's listed as a conflict.
6. Only a supervisor confirms a department, makes an emergency change, keeps or cancels an emergency grant, or bars someone or lifts a bar.
7. What the service has acknowledged survives a crash.
8. A withdrawal is never undone by a disputed entry, or by a snapshot that entries show to be older than it. They show that once every number after the withdrawal, up to and including the snapshot's, has an entry, even a disputed one. A link or a checkpoint doesn't show it.
9. No grant of a barred person works, whatever is loaded, confirmed, kept or returned, until a supervisor lifts the bar.
10. Barring and lifting change nobody else's access, and lifting undoes no withdrawal.
11. A person's page, the department pages and `GET /access` always agree.
12. A correction of the journal's end loses no entry, emergency change or bar.
13. A refused fragment, correction or return changes nothing. So the other rules are about those that were accepted.
14. Cancelling an emergency grant gives nobody access, and takes away only what that grant gave.
15. A fragment that keeps a recovery within README.md's limits is never `journal_too_large`.

## Other rules
These are the ones that neither SPEC.md nor README.md gives.

### The journal
- A withdrawal wins a tie with a grant or a snapshot of the same number.
- A disputed grant is replayed if no fragment withdraws it, and a disputed withdrawal always is.
- A link or a checkpoint clears nothing for a department if another fragment shows a change where it says that there was none. Nor do any others that name the same change of that department. Say that the lab has an entry at 13, and checkpoints at 12 and at 13 both give its latest as 3. The second is contradicted, so neither clears anything, and the lab is limited for a missing 11 and 12.
- The highest `journal_end` counts, and only while no entry, checkpoint or snapshot is past it.
- A fragment's refusals come in the order `recovery_is_over`, `end_before_snapshot`, `journal_too_large`.

### Confirmations
- Only a limited department can be confirmed, and only if no fragment was loaded, and no end corrected, since the supervisor's review. Nothing else changes the revision.
- A confirmation is suspended while the department has a missing stretch that it didn't cover, or a lost change that it didn't have when it was confirmed. It counts again if those entries turn up. It ends for good in two cases:
  - A later fragment has a new grant in the department: an entry that's newer than the snapshot, and than any known entry that makes the same grant.
  - A number after the snapshot becomes disputed, unless that number was ruled out for the department, or was past the journal's end, when it was confirmed.
- A confirmation that was saved before the service knew of lost changes allows for those that were known before the upgrade. The upgrade lifts no limit.

### Emergency changes
- An emergency grant overrides only the withdrawal that stands when it's made, and not one that was undone then, even with `overrides_withdrawal`. It stops while a withdrawal stands that's newer than any it overrode, and works again if a still newer entry undoes that.
- An emergency withdrawal outweighs every grant in the journal, and applies again when an emergency grant over it ends.
- Keeping applies to one emergency grant, and not to a later one in its place. If a fragment's withdrawal has stopped a kept grant, it's a conflict on the return.
- An emergency grant can be cancelled even if its holder is barred, or a journal withdrawal has stopped it. That's refused as `recovery_is_over`, or else as `no_emergency_grant` if none was made, or it was already cancelled, or an emergency withdrawal ended it.
- A cancelled grant brings back no earlier emergency grant, and causes no refusal. It stays on the pages, and `GET /emergency` shows it as it was, even its `kept`, until a new emergency grant or withdrawal replaces it.

### Bars and leavers
- Any valid name can be barred. A name in a path that isn't valid is `not_found`.
- Making or keeping an emergency grant for a barred person is refused as `barred`, ahead of any other 409 but `recovery_is_over`.
- Once a bar is lifted, each grant has the status that the other rules give it, emergency and kept grants included. Barring the person again replaces the lifted bar.
- After the return, a barred person's grants that aren't conflicts have the usual statuses. Their flag stays, even after the close.
- For `maybe_left`, only each grant's newest withdrawal counts, and one that an emergency grant overrides still stands. A number is missing just when the recovery's page lists it so. A grant that only a supervisor withdrew is still one that the snapshot and journal leave them.
- For `holder_left`, any entry names its person, even one that withdraws, is disputed or is older than the snapshot. That conflict also applies to a recovery that returned under an older build.
