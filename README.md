# Access After a Restore

An HTTP service that brings an old backup of staff access up to date from incomplete journals, so that failing over doesn't revive withdrawn credentials.

An operator opens a *recovery* from a snapshot, and loads whatever fragments of the journal survived. A department that a missing stretch could have changed keeps only its essential permissions until a supervisor confirms it. A supervisor can also bar someone who has left, which stops all of their grants. When the main site returns, emergency changes are merged with its directory, and the conflicts are listed. NOTES.md has the rules and the open questions.

## Running it

    stet build
    printf '%s\n' 'door 0 example-door-token' 'olga 1 example-olga-token' 'sam 2 example-sam-token' > tokens
    TOKENS=tokens tmp/main

Each line of the tokens file is a name, a role and a token, or `sha256:` and its hash. Use long random tokens in real life. Role 1 is an operator and role 2 a supervisor. Neither can do the other's work, and every role can read. Changes to the file apply within seconds. But if it's missing, is empty or has a bad line, the old tokens all go on working, so check the log for `reload: done` after you revoke one.

It listens on `HOST` and `PORT` (127.0.0.1:8080), and keeps its data in `DATA` (data/).

## A failover

    as() { who=$1; path=$2; shift 2; curl -s -H "Authorization: Bearer [REDACTED]" "127.0.0.1:8080/recoveries$path" "$@"; echo; }

    as olga '' --json '{"id": "jan", "snapshot_at": 100, "essential": ["chart"], "grants": [
      {"department": "icu", "person": "ann", "permission": "prescribe"},
      {"department": "icu", "person": "bo", "permission": "chart"},
      {"department": "lab", "person": "cy", "permission": "order"}]}'

    # Entries 101 and 102 are lost. The checkpoint shows that neither was the lab's.
    as olga /jan/fragments --json '{"journal_end": 103,
      "entries": [{"number": 103, "action": "withdraw", "department": "icu", "person": "bo", "permission": "chart"}],
      "checkpoint": {"at": 103, "latest": {"lab": 40}}}'

    as door /jan/departments    # icu is limited, and lab is complete
    as door '/jan/access?department=icu&person=ann&permission=prescribe'    # {"allowed":false,"status":"limited"}

    as sam /jan/departments/icu    # its doubts, its lost changes, its grants and "revision":1
    as sam /jan/departments/icu/confirm --json '{"revision": 1}'
    as sam /jan/emergency/grant --json '{"department": "icu", "person": "dee", "permission": "chart", "reason": "locum"}'

    as sam /jan/people       # who is barred, or may have left
    as sam /jan/people/cy    # all of his grants
    as sam /jan/people/cy/bar --json '{"reason": "left on Friday"}'    # {"stopped":1}

    # The main directory comes back, still with Bo's grant.
    as olga /jan/return --json '{"directory_at": 103, "grants": [
      {"department": "icu", "person": "ann", "permission": "prescribe"},
      {"department": "icu", "person": "bo", "permission": "chart"}]}'

    as door /jan/merge    # Bo's grant is a conflict, and Dee's has ended
    as olga /jan/close -X POST

## Correcting a journal's end
A `journal_end` that's too high limits departments for entries that never existed, and makes the return fail with `main_is_behind`. If you typed 10300 for 103, correct it before the return:

    as olga /jan    # "journal_end":10300
    as olga /jan/correct --json '{"wrong": 10300, "right": 103, "reason": "two zeros too many"}'
    as olga /jan    # "journal_end":103, and the correction

Entries, confirmations, emergency changes and bars all stay, and the revision goes up by one. It's refused as `not_the_end` unless the page shows `wrong`, and as `journal_goes_further` if the snapshot, an entry or a checkpoint is past `right`. If an end is too low, load a fragment with the true one instead.

Look at the page afterward. If another fragment gave an end above `right`, that one now counts, and can be corrected in turn. Mend the mistyped fragment before you load it again, or its end comes back. Builds from before corrections saved only the highest end, so send again any lower one that they were given and that should count.

## A mistyped snapshot number
A `snapshot_at` that's too high hides withdrawals, since they look older than the snapshot. Only a `journal_end` reveals this slip, and only if it's below the number that was typed, so give one as soon as you know it. A fragment whose end is below `snapshot_at` is refused as `end_before_snapshot`, with both numbers in the message. It's refused whole, withdrawals included.

If `snapshot_at` is the wrong one, the cure is a new recovery: open another with the right number, and close this one. If it's the end, send the fragment again without it, or with the true one.

## Routes
A *grant* is a `department`, a `person` and a `permission`. Each name is 1 to 64 of `a-z`, `0-9` and `._@:-`. Every path but the first is under `/recoveries/:id`. A path can't hold `.` or `..`, so an `id` can't be either, and a department or a person with such a name is written there as `~.` or `~..`.

| Route | Who | What |
|-|-|-|
| `POST /recoveries` | operator | Opens one, from `id`, `snapshot_at`, `essential` permissions and `grants` |
| `GET` | any | Its `journal_end`, its latest `correction`, and its `missing` and `disputed` stretches. A `last` of null means that the end isn't known |
| `POST /fragments` | operator | Loads `entries`, with an optional `checkpoint` and `journal_end` |
| `POST /correct` | operator | Replaces the `wrong` journal end with a lower, `right` one, given a `reason` |
| `GET /access` | any | Whether the grant in the query is `allowed`, and its `status` |
| `GET /departments` | any | Each one's `trust`: `complete`, `limited` or `confirmed` |
| `GET /departments/:name` | any | Its `doubts`, its `lost` changes, its `grants` and the `revision` |
| `POST /departments/:name/confirm` | supervisor | Lifts the limit, given the `revision` that was reviewed |
| `POST /emergency/grant` | supervisor | A grant and a `reason`. One that was withdrawn needs `"overrides_withdrawal": true` |
| `POST /emergency/withdraw` | supervisor | A grant and a `reason`. The reply says what its status `was` |
| `POST /emergency/keep` | supervisor | Makes an emergency grant outlast the return |
| `POST /emergency/cancel` | supervisor | A grant and a `reason`. Ends just its emergency grant, kept or not |
| `GET /emergency` | any | Each grant's latest emergency changes, with who made them and why. A `grant` that has `cancelled` no longer counts |
| `GET /people` | any | Everyone who has a `flag`, by name: `barred` or `maybe_left` |
| `GET /people/:name` | any | Their `flag`, their `grants` in every department, and their latest `bar` |
| `POST /people/:name/bar` | supervisor | Stops all of their grants, given a `reason`. The reply says how many it `stopped` |
| `POST /people/:name/lift` | supervisor | Lifts the bar, given a `reason` |
| `POST /return` | operator | Merges the main site's `grants`, as of entry `directory_at` |
| `GET /merge` | any | The `conflicts`, and the emergency grants that were `kept` or `ended` |
| `POST /close` | operator | Refuses all access from then on |

The three lists come in pages: pass a reply's `next` as `from`. A refusal is `{"error": code, "message": text}`. `GET /healthz` needs no token.

**What clears a department.** A missing number could have been any department's, unless a fragment rules that out. An entry's optional `previous` is the number of its department's previous entry, or 0. A checkpoint's `latest` is each listed department's latest entry as of `at`. Until `journal_end` is given, all that might follow the last fragment is missing too, so every department is limited.

**Lost changes.** A department's `lost` is the missing numbers, disputed ones included, that any entry, link or checkpoint gives as its changes, in rising order. After the return there are none. One that comes to light after a confirmation limits the department again, until that entry turns up or a supervisor confirms again.

**Ending cover.** Cancel the emergency grant. Access, flags and the merge report are then as if it had none, so the person still has any grant of their own, and any earlier withdrawal applies again. Withdrawing it takes their own too, and makes that a conflict on the return.

**Leavers.** Someone is `maybe_left` if a journal withdrawal of theirs stands next to a missing number, and they still have a grant that's `held`, `limited` or `emergency`. So is someone with an `emergency` grant, if a journal withdrawal of theirs stands, and the snapshot and journal alone leave them no grant. It's a hint, and changes no access. It misses anyone whose withdrawals were all lost. A bar stops every grant of theirs, known or not, and no emergency grant can be made or kept for them until it's lifted.

**Statuses.** `held`, `emergency` and `kept` are allowed. `limited`, `withdrawn`, `no_grant`, `barred`, `ended`, `conflict` and `closed` aren't.

**The return** is final, and nothing checks the directory's grants, so make sure that they're the main site's, and all there. Only `directory_at` is checked. It's `main_is_behind` if the snapshot or the known journal is past it, and otherwise `end_not_known` if it equals `snapshot_at` while the page's `journal_end` is null. If the journal really ended there, load that end first. A later directory needs no end.

**Conflicts.** The main directory has a grant that was `withdrawn_in_journal` or `withdrawn_in_emergency`, or a supervisor kept one that was `withdrawn_at_main`. Failing those, it's `holder_barred` if the main directory has it or a supervisor kept it, and its holder is barred. Last, it's `holder_left` if a supervisor kept it, the snapshot or an entry names its holder, and the main directory has no grant of theirs. For that, a grant doesn't count if a journal withdrawal of it stands, unless a supervisor overrode that and kept the grant. To bring the main site into line, remove the conflicts from it and add what was kept.

## Limits
- **Sizes.** A snapshot or a main directory may have 200,000 grants in 2,000 departments, a fragment 2,000 entries, and the essential set 1,000 permissions. A recovery's fragments may touch 200,000 grants and name 400,000 changes, and may bring it to 4,000 departments. A `previous` or a `latest` of 0 names no change, though its department counts, and a number that's given to two departments is two changes. Emergency changes and bars count toward none of these. A recovery at those limits takes about 600 MB of memory.
- **A fragment that doesn't fit is refused whole,** withdrawals included. If it's the recovery that's full, the error is `journal_too_large`. A supervisor can still withdraw by hand.
- **No fragment can be removed.** To get rid of a wrong entry or checkpoint, open a new recovery, and load the fragments, confirm and make the emergency changes and bars again. Only its `journal_end` can be corrected.
- **No recovery can be deleted.** A closed one still takes memory, so run large drills with another `DATA`.
- **An entry is one grant.** Someone who leaves takes an entry for each of theirs. Without links or checkpoints, a gap limits every department.
- **A checkpoint that's wrong about one department still clears the others.**
- **Any new grant entry ends its department's confirmation,** even if it changes nobody's access. So load what you have before supervisors confirm.
- **Any supervisor acts for any department.** An override doesn't name its withdrawal, so it includes one that arrived after the supervisor last looked.
- **The withdrawal wins a conflict,** even if the main site granted it again in a missing stretch. Settle it at the main site.
- **After the return, nothing can be withdrawn, and no bar made or lifted,** though access is answered until the recovery is closed. Close it once its callers have moved back.
- **Each page of `GET /people` searches the whole recovery,** which takes up to about a second at the largest size.
- **Going back to an older build may take a backup** of `DATA`. A newer build opens what an older one saved.

## What's proved, and what's tested
The proofs take the store's word for reading and writing rows. They're about calls that return, so they don't rule out a 500.

**Proved of `GET /access`,** from the stored tables, whatever they hold:
- No grant of a barred person works, before the return or after it.
- A grant that a fragment withdrew works only if the withdrawal is undone, or a supervisor overrode it or a later one. An entry undoes it only if it's the newest to make that grant, and is later and undisputed. The snapshot undoes it only if it has the grant, and some number after the withdrawal, up to the snapshot's own, has no entry. A withdrawal that isn't undone *stands*.
- Before the return, for someone who isn't barred, an emergency grant works unless a withdrawal stands that its supervisor didn't override. Any other grant works exactly when the snapshot or a later entry has it, no withdrawal stands, no supervisor withdrew it, and it's essential or its department isn't limited.
- A department is limited exactly when some missing number is neither ruled out for it nor covered by its confirmation, or it has a lost change that its confirmation doesn't allow for.
- After the return, a grant works exactly when the main directory has it or it's a kept emergency grant that no withdrawal has stopped, and it's not in conflict. What nobody kept works only if the main directory has it and no withdrawal stands. What a supervisor kept either works or is in conflict.
- A closed recovery lets nobody in. That `POST /close` closes it is only tested.

**Proved of the function behind each change but the close,** along with exactly when that function refuses:
- Opening and returning save just the grants that they're given. The return marks no emergency grant as kept, and isn't accepted at the snapshot's own number while any department is limited.
- A fragment or a return that its function refuses changes nothing. For `journal_too_large`, which the route checks afterward, that's only tested.
- Loading a fragment records all of its entries, links and checkpoint, and makes nothing up. It keeps each `journal_end` until the snapshot, an entry or a checkpoint is past it. A number is disputed once fragments disagree about it, and one at which a department is said to have changed is never ruled out for it. A confirmation ends exactly when its department gets a new grant, or a number that it covers becomes disputed.
- The same fragments, in any order and with any repeats, give every grant the same status before the return. That's for fragments that are loaded one after another, whatever came before them. Order and repeats can matter if another change comes in between, such as a confirmation or a correction, or if the fragments don't all fit the size limits.
- A correction puts `right` in place of `wrong` among the ends that were given, is saved as the latest and adds one to the revision. It changes nothing else, so it loses no entry, confirmation, emergency change or bar, and a refused one changes nothing at all.
- After a correction, the same numbers are missing as before, up to the highest end that's left, and none past it. The only change to a grant's status is from `limited` to `held`.
- A confirmation covers the missing numbers that are in doubt for its department when it's made, including all that might follow if the journal's end isn't known. It covers no other missing number, even one that was found then and is disputed later. It allows for just the lost changes that are known then. It changes nothing else, and what it saves grows only with its own department's changes.
- Whatever fragments follow a confirmation, the department is limited while it has a lost change that it didn't have when it was confirmed.
- An emergency change touches one grant. A new emergency grant isn't kept, and overrides a withdrawal only if the service already has it and the supervisor sent `overrides_withdrawal`.
- Cancelling changes the status of just that grant, and only if it was `emergency`, so it gives nobody access. It makes no withdrawal and undoes none, and leaves the holder any grant of their own. What's cancelled then decides no status or conflict, and isn't an emergency grant in the rest of this section.
- Barring and lifting change just that person's bar, and no status of anyone else's. After a lifting, a withdrawn grant works only by an emergency grant that had already overridden the withdrawal.

**Proved of the functions behind a person's page and a department's:** each grant that they show has the status that `GET /access` gives it. That they show every grant, and in order, is only tested.

**Proved of the function behind `GET /merge`:** it lists every conflict with the right kind, and every emergency grant that the main directory lacks as kept, ended or in conflict. It lists nothing else.

For `holder_left`, these proofs take the word of a cache, which is filled on the return and at each start. It's proved to be right when it's filled, and nothing that it's worked out from can change after the return.

**Proved of every route,** and also checked by the store on every change:
- No change forgets a withdrawal, an emergency withdrawal, a dispute, or what a fragment said about when a department changed.
- An emergency withdrawal ends the emergency grant before it, so a grant that's beside one is the later. A grant is only kept by a change of its own.
- A bar stands until it's lifted.
- A recovery's snapshot, its `snapshot_at` and its essential set never change, a main directory is only saved by the return, and a recovery that's over can only be closed.

**Checked by the store on every change, and not proved:** only an operator opens, loads a fragment, corrects an end, returns or closes, and only a supervisor confirms, makes an emergency change, bars someone or lifts a bar.

**Only tested:**
- That a `complete` department has just what the main site had. The test uses an honest journal that loses entries at random.
- Sign-in, reading requests and writing replies, including the 400 for a `right` that isn't below `wrong`.
- That each route gives its function the saved tables, the caller's name and what was sent. The last is proved for `GET /access`.
- Which error a refusal gives, and which comes first when several apply.
- The rest of what the pages show, such as the `journal_end`, a department's `trust`, who has a flag, a grant's `cancelled` and the count that a bar `stopped`. The function that lists `lost` is proved.
- The order of the merge report, and the size limits.
- The upgrade of an older confirmation or journal end.
- That recoveries are independent of each other, and survive crashes and races.

The tests also include a slow model of a whole recovery.

Nothing can check that a link, a checkpoint, a `journal_end` or a correction is true. One that no other fragment contradicts is believed.
