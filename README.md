# Access After a Restore

When a hospital network switches to its recovery site, the staff directory there may be a day old. Using it as it is would let in people whose access has been withdrawn since. This HTTP service brings that backup up to date from whatever survived of the main site's journal of changes, and tells doors and other systems who may do what.

Where a lost part of the journal could have changed a department, that department keeps only its essential permissions until a supervisor confirms it. Supervisors can also grant and withdraw access by hand. When the main site returns, the service merges their changes with its directory, and lists the conflicts.

This page explains the words, walks through a failover, and gives the routes, the limits, and what's proved. NOTES.md has the rules that must always hold, and the finer points.

## The words

**Grants and people**
- A *grant* is one person's permission in one department, such as Ann's `prescribe` in icu. A *directory* is a list of grants.
- A *recovery* is one failover, or one drill. It starts from a *snapshot*, which is the backup of the directory. Recoveries are independent of each other.
- The *essential* permissions are those that people keep while their department is in doubt. They're declared once for the whole recovery, and give nobody a grant that they lack.
- An *operator* loads the data, and a *supervisor* decides who to trust. Neither can do the other's work.

**The journal**
- The *journal* is the main site's one sequence of numbered *entries*. Each entry makes or withdraws one grant. The snapshot should include every entry up to its number, `snapshot_at`.
- A *fragment* is any piece of the journal that survived. Fragments may overlap, skip numbers, and be loaded in any order.
- The `journal_end` is the last number that the main site wrote. An operator gives it with any fragment.
- A number is *disputed*, for good, once fragments disagree about what happened at it, or about which department it changed.
- A number after the snapshot is *missing* if no fragment has its entry, or it's disputed. A *stretch* is a run of numbers. Nothing is missing past the journal's end, but until that's known, all that might follow the last fragment is.
- A withdrawal in the journal *stands* unless something undoes it. Only two things can. One is the newest entry that makes the same grant, if it's later and undisputed. If the snapshot lacks the grant, that entry has to be later than the snapshot too. The other is the snapshot, if it has the grant, and some number after the withdrawal, up to the snapshot's own, has no entry, and so may have granted it again.

**Departments**
- A *link* is an entry's optional `previous`: the number of its department's previous entry, or 0 if there's none. It shows that the numbers in between weren't that department's.
- A *checkpoint* gives the `latest` entry of each department that it lists, as of the number `at`. It shows that the numbers after that entry, up to `at`, weren't that department's.
- A department's *doubts* are the missing numbers that no link or checkpoint rules out for it. With none, it's `complete`. With any, it's `limited` to its essential permissions, until a supervisor reviews its grants and makes it `confirmed`. That's its *trust*. So every department starts out limited.
- A department's *lost changes* are the missing numbers that an entry, a link or a checkpoint says were its own. One that comes to light after a confirmation limits the department again, until that entry turns up or a supervisor confirms again.
- The *revision* counts a recovery's fragments and corrections. A supervisor sends it with a confirmation, to say what they reviewed.

**Changes by hand, and the end**
- An *emergency grant* or an *emergency withdrawal* is one that a supervisor makes. An emergency grant of something that was withdrawn is an *override*.
- A *bar* stops every grant of one person, known or not, until a supervisor *lifts* it.
- The *return* is when an operator loads the main site's directory again. Emergency grants end then, unless a supervisor has *kept* them. A grant that the two sites disagree about is a *conflict*, and doesn't work.
- The *close* comes last, and refuses all access. A recovery is *over* once it has returned or been closed.

## Running it

    stet build
    printf '%s\n' 'door 0 example-door-token' 'olga 1 example-olga-token' 'sam 2 example-sam-token' > tokens
    TOKENS=tokens tmp/main

The last command holds the terminal until you stop it with Ctrl-C. Leave it running, and open a second terminal for the examples below. The server listens on `HOST` and `PORT` (127.0.0.1:8080), and keeps its data in `DATA` (data/).

Each line of the tokens file is a name, a role and a token, or `sha256:` and its hash. Use long random tokens in real life. Role 1 is an operator, role 2 is a supervisor, and every role can read. Changes to the file apply within seconds. But if it's missing, is empty or has a bad line, the old tokens all go on working, so check the log for `reload: done` after you revoke one.

## A failover
Run the examples in order, in bash, with curl 7.82 or later. A recovery's `id` can only be used once, so to run them again, restart the server with another `DATA`. This function calls the service as one of the three users:

    as() { who=$1; route=$2; shift 2; curl -s -H "Authorization: Bearer [REDACTED]" "127.0.0.1:8080/recoveries$route" "$@"; echo; }

Olga, the operator, opens the recovery `jan` from a snapshot that was taken at entry 100.

    as olga '' --json '{"id": "jan", "snapshot_at": 100, "essential": ["chart"], "grants": [
      {"department": "icu", "person": "ann", "permission": "prescribe"},
      {"department": "icu", "person": "bo", "permission": "chart"},
      {"department": "lab", "person": "cy", "permission": "order"}]}'

She loads the one fragment that survived, which withdraws Bo's chart. Entries 101 and 102 are missing, but a checkpoint shows that neither was the lab's. Like most changes, this prints an empty line when it succeeds.

    as olga /jan/fragments --json '{"journal_end": 103,
      "entries": [{"number": 103, "action": "withdraw", "department": "icu", "person": "bo", "permission": "chart"}],
      "checkpoint": {"at": 103, "latest": {"lab": 40}}}'

A missing entry could have withdrawn Ann's prescribe, so it doesn't work yet.

    as door /jan/departments    # icu is limited, and lab is complete
    as door '/jan/access?department=icu&person=ann&permission=prescribe'    # {"allowed":false,"status":"limited"}

Sam, the supervisor, reviews icu and confirms it. Ann can prescribe again, and Bo's chart stays withdrawn.

    as sam /jan/departments/icu    # its doubts, its lost changes, its grants and "revision":1
    as sam /jan/departments/icu/confirm --json '{"revision": 1}'
    as door '/jan/access?department=icu&person=ann&permission=prescribe'    # {"allowed":true,"status":"held"}
    as door '/jan/access?department=icu&person=bo&permission=chart'    # {"allowed":false,"status":"withdrawn"}

Sam gives Dee an emergency grant, and bars Cy, who has left.

    as sam /jan/emergency/grant --json '{"department": "icu", "person": "dee", "permission": "chart", "reason": "locum"}'
    as sam /jan/people/cy    # all of his grants
    as sam /jan/people/cy/bar --json '{"reason": "left on Friday"}'    # {"stopped":1}
    as sam /jan/people    # {"people":[{"name":"cy","flag":"barred"}],"next":null}

The main site comes back, and Olga loads its directory. That still has Bo's grant, so the merge report lists it for someone to remove there.

    as olga /jan/return --json '{"directory_at": 103, "grants": [
      {"department": "icu", "person": "ann", "permission": "prescribe"},
      {"department": "icu", "person": "bo", "permission": "chart"}]}'
    as door /jan/merge    # Bo's grant is a conflict, and Dee's has ended

Once every system has gone back to asking the main site, she closes the recovery.

    as olga /jan/close -X POST

## Correcting a journal's end
A `journal_end` that's too high limits departments for entries that never existed, and makes the return fail with `main_is_behind`. An operator can correct it until the recovery is over. Here Olga opens a new one, and types 10100 for 101.

    as olga '' --json '{"id": "feb", "snapshot_at": 100, "essential": ["chart"], "grants": []}'
    as olga /feb/fragments --json '{"journal_end": 10100,
      "entries": [{"number": 101, "action": "grant", "department": "lab", "person": "dee", "permission": "order"}]}'
    as olga /feb    # "journal_end":10100, and 102 to 10100 are missing
    as olga /feb/correct --json '{"wrong": 10100, "right": 101, "reason": "two zeros too many"}'
    as olga /feb    # "journal_end":101, the correction, and nothing missing

Entries, confirmations, emergency changes and bars all stay, and the revision goes up by one. A correction is refused as `not_the_end` unless the recovery's page shows `wrong`, and as `journal_goes_further` if the snapshot, an entry or a checkpoint is past `right`. If an end is too low, load a fragment with the true one instead.

Look at the page afterward. A correction replaces just the mistyped number, however many fragments gave it. If another fragment gave an end above `right`, that one now counts, and can be corrected in turn. Mend the mistyped fragment before you load it again, or its end comes back. Builds from before corrections saved only the highest end, so send again any lower one that they were given and that should count.

## A mistyped snapshot number
A `snapshot_at` that's too high hides withdrawals, since they look older than the snapshot. Only a `journal_end` reveals this slip, and only if it's below the number that was typed, so give one as soon as you know it. A fragment whose end is below `snapshot_at` is refused as `end_before_snapshot`, with both numbers in the message. It's refused whole, withdrawals included.

If `snapshot_at` is the wrong one, the cure is a new recovery: open another with the right number, and close this one. If it's the end, send the fragment again without it, or with the true one.

## Routes
A grant is sent as a `department`, a `person` and a `permission`. Each name is 1 to 64 of `a-z`, `0-9` and `._@:-`. Every path but the first is under `/recoveries/:id`. A path can't hold `.` or `..`, so an `id` can't be either, and a department or a person with such a name is written there as `~.` or `~..`.

| Route | Who | What |
|-|-|-|
| `POST /recoveries` | operator | Opens one, from `id`, `snapshot_at`, `essential` permissions and `grants` |
| `GET` | any | Its `journal_end`, its latest `correction`, and its `missing` and `disputed` stretches. A `last` of null means that the end isn't known |
| `POST /fragments` | operator | Loads `entries`, with an optional `checkpoint` and `journal_end` |
| `POST /correct` | operator | Replaces the `wrong` journal end with a lower, `right` one, given a `reason` |
| `GET /access` | any | Whether the grant in the query is `allowed`, and its `status` |
| `GET /departments` | any | Each one's `trust`: `complete`, `limited` or `confirmed` |
| `GET /departments/:name` | any | Its `doubts`, its `lost` changes in rising order, its `grants` and the `revision` |
| `POST /departments/:name/confirm` | supervisor | Lifts the limit, given the `revision` that was reviewed |
| `POST /emergency/grant` | supervisor | A grant and a `reason`. One that was withdrawn needs `"overrides_withdrawal": true` |
| `POST /emergency/withdraw` | supervisor | A grant and a `reason`. The reply says what its status `was` |
| `POST /emergency/keep` | supervisor | Makes an emergency grant outlast the return |
| `POST /emergency/cancel` | supervisor | A grant and a `reason`. Ends just its emergency grant, kept or not |
| `GET /emergency` | any | Each grant's latest emergency changes, with who made them and why. A `grant` that has `cancelled` no longer counts |
| `GET /people` | any | Everyone who has a `flag`, by name: `barred` or `maybe_left` |
| `GET /people/:name` | any | Their `flag`, their `grants` in every department, and their latest `bar` |
| `POST /people/:name/bar` | supervisor | Stops all of their grants, given a `reason`. The reply says how many it `stopped` |
| `POST /people/:name/lift` | supervisor | Lifts the bar, given a `reason` |
| `POST /return` | operator | Merges the main site's `grants`, as of entry `directory_at` |
| `GET /merge` | any | The `conflicts`, and the emergency grants that were `kept` or `ended` |
| `POST /close` | operator | Refuses all access from then on |

The three lists come in pages: pass a reply's `next` as `from`. A refusal is `{"error": code, "message": text}`. `GET /healthz` needs no token.

**Statuses.** A grant has one of these:

| Status | Allowed | Meaning |
|-|-|-|
| `held` | yes | The snapshot and journal give it, or after the return, the main directory does |
| `emergency` | yes | An emergency grant of it is in force |
| `kept` | yes | It's an emergency grant that outlasted the return |
| `limited` | no | It isn't essential, and its department is limited |
| `withdrawn` | no | The journal, a supervisor or the main site took it away |
| `no_grant` | no | Nothing gives it |
| `barred` | no | Its holder is barred, and the recovery isn't over |
| `ended` | no | It's an emergency grant that ended on the return |
| `conflict` | no | The merge report lists it as a conflict |
| `closed` | no | The recovery is closed |

**To end an emergency grant early,** cancel it. Access, flags and the merge report are then as if it had none, so the person still has any grant of their own, and any earlier withdrawal applies again. Withdrawing it takes their own too, and makes that a conflict on the return.

**Leavers.** Someone has the flag `maybe_left` if a journal withdrawal of theirs stands next to a missing number, and they still have a grant that's `held`, `limited` or `emergency`. So is someone with an `emergency` grant, if a journal withdrawal of theirs stands, and the snapshot and journal alone leave them no grant. It's a hint, and changes no access. It misses anyone whose withdrawals were all lost. If they have left, bar them. No emergency grant can then be made or kept for them until the bar is lifted.

**The return** is final, and nothing checks the directory's grants, so make sure that they're the main site's, and all there. Only `directory_at` is checked. It's `main_is_behind` if the snapshot or the known journal is past it, and otherwise `end_not_known` if it equals `snapshot_at` while the page's `journal_end` is null. If the journal really ended there, load that end first. A later directory needs no end. After the return, nothing is missing or lost, and access is answered from the merged directory.

**Conflicts.** A grant has the first of these kinds that applies:
1. `withdrawn_in_emergency` or `withdrawn_in_journal`: the main directory has it, but a supervisor withdrew it, or a journal withdrawal of it stands. An override that was kept, and that no newer withdrawal has stopped, prevents these.
2. `withdrawn_at_main`: a supervisor kept it, but the main site has taken it away.
3. `holder_barred`: the main directory has it or a supervisor kept it, and its holder is barred.
4. `holder_left`: a supervisor kept it, the snapshot or an entry names its holder, and the main directory has no grant of theirs. For that, a grant doesn't count if a journal withdrawal of it stands, unless a supervisor overrode that and kept the grant.

To bring the main site into line, remove the conflicts from it and add what was kept.

## Limits

### Size and storage
- **Sizes.** A snapshot or a main directory may have 200,000 grants in 2,000 departments, a fragment 2,000 entries, and the essential set 1,000 permissions. A recovery's fragments may touch 200,000 grants and name 400,000 changes, and may bring it to 4,000 departments. A `previous` or a `latest` of 0 names no change, though its department counts, and a number that's given to two departments is two changes. Emergency changes and bars count toward none of these. A recovery at those limits takes about 600 MB of memory.
- **A fragment that doesn't fit is refused whole,** withdrawals included. If it's the recovery that's full, the error is `journal_too_large`. A supervisor can still withdraw by hand.
- **No recovery can be deleted,** and a closed one still takes memory. Closed drills can fill it until even a withdrawal, a bar or a close gets 507. So run large drills with another `DATA`. To allow more memory, restart the server with a higher `STET_MEMORY`, as in `STET_MEMORY=4G`.
- **Each page of `GET /people` searches the whole recovery,** which takes up to about a second at the largest size.
- **Going back to an older build may take a backup** of `DATA`. A newer build opens what an older one saved.

### The snapshot and the journal
- **No fragment can be removed.** To get rid of a wrong snapshot, entry or checkpoint, open a new recovery and close this one. Then load the fragments, confirm and make the emergency changes and bars again. Only its `journal_end` can be corrected.
- **An entry is one grant.** Someone who leaves takes an entry for each of theirs. Without links or checkpoints, a gap limits every department.
- **A checkpoint that's wrong about one department still clears the others.**
- **A grant that the backup missed stays missing,** even with the whole journal. An entry that's numbered up to `snapshot_at` can't add a grant that the snapshot lacks. Until the return, a supervisor can give it as an emergency grant.
- **A correction that's too low lifts limits, with no supervisor,** since the numbers past it no longer count as missing.

### Supervisors
- **Any new grant entry ends its department's confirmation,** even if it changes nobody's access. So load what you have before supervisors confirm.
- **A confirmation covers all that was in doubt when it was made,** even under an end that was unknown or is corrected later. So one that's made before the end is known can still count when hundreds of entries turn out to be missing.
- **Any supervisor acts for any department.** An override doesn't name its withdrawal, so it includes one that arrived after the supervisor last looked.
- **A lifting or an override that's sent again can undo a later bar or withdrawal,** unless both sendings have the same `Idempotency-Key` header. A key is remembered for a day.
- **`GET /emergency` doesn't say whether a grant is in force, and keeps no history.** It shows only each grant's latest changes. Ask `GET /access` whether one works.

### The return and the close
- **The withdrawal wins a conflict,** even if the main site granted it again in a missing stretch. Settle it at the main site.
- **After the return, nothing can be loaded or changed.** Nothing can even be withdrawn, and no bar made or lifted, though access is answered until the recovery is closed. Close it once its callers have moved back.
- **A close is final.** If it comes before the return, the return is refused, and there's no merge report.

## What's proved, and what's tested
A proof covers every input, and a test covers only those that it tries. `stet prove --thorough` checks the proofs, and `stet test --thorough --scripts` runs the tests.

### In short
These are proved of the code that decides access:
- A grant whose withdrawal stands doesn't work, unless a supervisor overrode the withdrawal.
- Fragments that fit the size limits give the same access in any order, if no other change comes between them.
- Until the return, only essential and emergency grants work in a limited department.
- No grant of a barred person works.
- After the return, a grant works only if the main directory has it or a supervisor kept it, and the merge report lists every conflict.

Who may make each change is checked as it's made, and isn't proved. Sign-in, reading requests, the flags, the size limits and surviving a crash are only tested. So is the promise that a `complete` department has just what the main site had.

### In full
The proofs take the store's word for reading and writing rows. They're about calls that return, so they don't rule out a 500.

**Proved of `GET /access`,** from the stored tables, whatever they hold:
- No grant of a barred person works, before the return or after it.
- A grant that a fragment withdrew works only if the withdrawal is undone, or a supervisor overrode it or a later one. An entry undoes it only if it's the newest to make that grant, and is later and undisputed. The snapshot undoes it only if it has the grant, and some number after the withdrawal, up to the snapshot's own, has no entry.
- Until the recovery is over, for someone who isn't barred, an emergency grant works unless a withdrawal stands that its supervisor didn't override. Any other grant works exactly when the snapshot or a later entry has it, no withdrawal stands, no supervisor withdrew it, and it's essential or its department isn't limited.
- For that, a department is limited exactly when some missing number is neither ruled out for it nor covered by its confirmation, or it has a lost change that its confirmation doesn't allow for.
- From the return until the close, a grant works exactly when the main directory has it or it's a kept emergency grant that no withdrawal has stopped, and it's not in conflict. What nobody kept works only if the main directory has it and no withdrawal stands. What a supervisor kept either works or is in conflict.
- A closed recovery lets nobody in. That `POST /close` closes it is only tested.

**Proved of the function behind each change but the close,** along with exactly when that function refuses:
- Opening and returning save just the grants that they're given. The return marks no emergency grant as kept, and isn't accepted at the snapshot's own number while any department is limited.
- A fragment or a return that its function refuses changes nothing. For `journal_too_large`, which the route checks afterward, that's only tested.
- Loading a fragment records all of its entries, links and checkpoint, and makes nothing up. It keeps each `journal_end` until the snapshot, an entry or a checkpoint is past it. A number is disputed once fragments disagree about it, and one at which a department is said to have changed is never ruled out for it. A confirmation ends exactly when its department gets a new grant, or a number that it covers becomes disputed.
- The same fragments, in any order and with any repeats, give every grant the same status before the return. That's for fragments that are loaded one after another, whatever came before them. Order and repeats can matter if another change comes in between, such as a confirmation or a correction, or if the fragments don't all fit the size limits.
- A correction puts `right` in place of `wrong` among the ends that were given, is saved as the latest and adds one to the revision. It changes nothing else, so it loses no entry, confirmation, emergency change or bar, and a refused one changes nothing at all.
- After a correction, the same numbers are missing as before, up to the highest end that's left, and none past it. The only change to a grant's status is from `limited` to `held`.
- A confirmation covers the missing numbers that are in doubt for its department when it's made, including all that might follow if the journal's end isn't known. It covers no other missing number, even one that was found then and is disputed later. It allows for just the lost changes that are known then. It changes nothing else, and what it saves grows only with its own department's changes.
- Whatever fragments follow a confirmation, the department is limited while it has a lost change that it didn't have when it was confirmed.
- An emergency change touches one grant. A new emergency grant isn't kept, and overrides a withdrawal only if the service already has it and the supervisor sent `overrides_withdrawal`.
- Cancelling changes the status of just that grant, and only if it was `emergency`, so it gives nobody access. It makes no withdrawal and undoes none, and leaves the holder any grant of their own. What's cancelled then decides no status or conflict, and isn't an emergency grant in the rest of this section.
- Barring and lifting change just that person's bar, and no status of anyone else's. After a lifting, a withdrawn grant works only by an emergency grant that had already overridden the withdrawal.

**Proved of the functions behind a person's page and a department's:** each grant that they show has the status that `GET /access` gives it. That they show every grant, and in order, is only tested.

**Proved of the function behind `GET /merge`:** it lists every conflict with the right kind, and every emergency grant that the main directory lacks as kept, ended or in conflict. It lists nothing else.

For `holder_left`, these proofs take the word of a cache, which is filled on the return and at each start. It's proved to be right when it's filled, and nothing that it's worked out from can change after the return.

**Proved of every route,** and also checked by the store on every change:
- No change forgets a grant's newest withdrawal, that a supervisor withdrew it, a dispute, or what a fragment said about when a department changed.
- An emergency withdrawal ends the emergency grant before it, so a grant that's beside one is the later. A grant is only kept by a change of its own.
- A bar stands until it's lifted.
- A recovery's snapshot, its `snapshot_at` and its essential set never change, a main directory is only saved by the return, and a recovery that's over can only be closed.

**Checked by the store on every change, and not proved:** only an operator opens, loads a fragment, corrects an end, returns or closes, and only a supervisor confirms, makes an emergency change, bars someone or lifts a bar.

**Only tested:**
- That a `complete` department has just what the main site had. The test uses an honest journal that loses entries at random.
- Sign-in, reading requests and writing replies, including the 400 for a `right` that isn't below `wrong`.
- That each route gives its function the saved tables, the caller's name and what was sent. The last is proved for `GET /access`.
- Which error a refusal gives, and which comes first when several apply.
- The rest of what the pages show, such as the `journal_end`, a department's `trust`, who has a flag, a grant's `cancelled` and the count that a bar `stopped`. The function that lists `lost` is proved.
- The order of the merge report, and the size limits.
- The upgrade of an older confirmation or journal end.
- That recoveries are independent of each other, and survive crashes and races.

The tests also compare whole recoveries, drawn at random, with the slow model in src/model.tests.

Nothing can check that a link, a checkpoint, a `journal_end` or a correction is true. One that no other fragment contradicts is believed.
