# Reviews

## 2027-01-07, at 68547d2
**No bug was found.** All of this was tried on the built server:
- 1,768 random histories of uploads, repeats, strikes, turn-downs, reopenings, reviews and deletions, with
  up to five claims on a vehicle. After each step, the unfinished claims' counts were worked out again
  from all of the vehicle's standing scans. They agreed, and every export came back byte for byte.
- Odd times, counts, reasons, names, descriptions and list filters. A stranger, another garage and a key
  on each route under `/claims/:id` but the upload.
- 200 races of two reopenings, a review and a rival's fault. Two reopenings for the last of a garage's
  10,000 places, of which one got it.
- 60 claims of nearly 1,000 scans on one vehicle. An upload that sent them all back took 0.4 s, and a
  reopening 0.2 s. A strike took about 10 s, where README.md says seven. Killed midway, it left no trace.
- Full memory, a restart after a kill, a linked data folder, a second server on one folder, a log cut
  short, and exports that were changed, cut or removed on disk. No damaged data was served.
- Data from 41a6838 and d2361f5, on which a strike and a reopening then worked. Statuses and scans read the
  same. So did pages, but that those from 41a6838 no longer give a borrowed scan's hash, which was a leak.

### For the owner to decide
README.md or NOTES.md allows each of these, but each can hurt someone. The worst come first. Ann's claim A
is for P0301, and is `ready` with before 100, after 100 and drive 110, unless it says otherwise.

1. **The office can pay for a fault that the service was told about, since a refused scan leaves no trace.**
   In each of these cases A was then verified with 200. Should the office be warned?
   - A is turned down, Ann's drive 115 with P0301 gets 409 `turned_down`, and A is reopened as `ready`.
     Ann has no reason to send it again.
   - The memory is full, and the same scan gets 507. Verifying still works, and one garage can fill the
     memory: about 5,000 scans did at 128 MB.
   - Bob's before 115 shows P0301, but gets 409 `code_not_shown`, since his claim also names C0035.
2. **Deleting a claim can erase a fault that a turned-down claim never heard of.** A is turned down, Bob's
   before 115 shows P0301, and the office deletes Bob's claim. A is reopened as `ready`, and verified. Had A
   not been turned down, it would have kept that scan. Nothing warns the office when it deletes.
3. **A wrong turn-down can still cost a garage a good repair.**
   - A is turned down. The fault returns at 5000, and Bob repairs it and is paid. A is reopened as
     `sent_back`, and after clear scans at 5010 and 5020, verifying gets 409 `repair_already_verified`.
     Decided on time, A would have been paid. This belongs with NOTES.md's first open question.
   - A has only before 100 when it's turned down, so its after 100 is refused. Another claim then gets a
     scan at 101. Once A is reopened, that after 100 gets 409 `cycles_went_down`.
4. **A strike on the wrong scan can't be mended.** If the office strikes the first scan of the turned-down A,
   reopening gets 409 `first_scan_struck`. If that was A's only scan, it's reopened as `awaiting_before`,
   but sending the export again gets 200 and changes nothing, which a tool would take for success.
5. **Nothing questions an absurd count or date.** A drive at 999999999, dated seven years before the repair,
   made a claim `ready`. Once that's verified, no true scan of the vehicle can be accepted again. A
   before-repair scan dated 9999 got the after-repair scan at the same count refused.
6. **A claim can grow far past 1,000 scans.** A claim for two codes took 3,000 after-repair scans that showed
   each code by turns, since each was a reappearance. Every upload reads them all, while other writes wait.
7. **A claim is verified even if its exports are damaged or missing on disk.** Only a download notices,
   with 503.

## 2027-01-07, a second review, at 8b9d01a
**No bug was found.** This one looked where the first didn't, again on the built server:
- Accounts and keys: a garage or a key on the routes for those, a reset of the office's own password, names
  that differ only in case, a garage's name as `OFFICE_NAME`, and the 101st key. In 40 races of a reset
  against a login, a new key and a new password, nothing outlasted the reset. An upload was refused if its key
  was revoked, or its claim deleted, while its body was on the way.
- Exports that were chunked, gzipped, in UTF-16, doubled or quoted in another's comments, or had lookalike
  letters, 3,600 repeats of a code, or 64 KiB and one byte more. Requests repeated under an idempotency key.
- Another garage's `next` as `from`, and 6,000 damaged ones, on both lists. None showed another's rows.
- 22,500 uploads, strikes, turn-downs, reopenings and deletions from 32 callers at once, with 12 claims on a
  vehicle. Standing scans stayed in the order of their counts, and every export came back byte for byte.
  Deleting all the claims left none on disk.
- A garage's whole 1 GiB, across a restart. Deleting gave the room back, and 3,000 refused exports took none.
- Data from b33ac57, 1c6b029 and 4be47aa, with about 600 claims each. Claims, scans, exports and pages read the
  same, apart from the newer `seen_in`, and sessions and keys still worked. Turning each unfinished claim down
  and reopening it left its status, counts and number of scans as they were.
- Up to 320 nearly full claims on one vehicle, and claims of 8,500 scans. See gap 4.

### For the owner to decide
The first review's seven gaps are still open. These are new, and the worst come first. Claims are for P0301,
unless it says otherwise.

1. **A garage can be paid for a rival's repair, and the rival is then refused.** A borrowed scan counts as
   showing that the fault came back, as NOTES.md says, and the first claim to be verified wins.
   - Ann uploads before 100, after 100 and drive 110 to both A and B. A is verified, and B gets 409
     `repair_already_verified`, but is left `ready`. The fault returns, and Bob's claim is `ready` with before
     5000, after 5000 and drive 5010. Ann adds clear scans to B, after 5010 and drive 5020. Verifying B gets
     200, so Ann is paid twice for one repair of her own. Bob's gets 409 `repair_already_verified`.
   - It also works with one claim. Ann's is `counting` when Bob's before 105 sends it back. She uploads
     after 105 and drive 115 as he does, and is verified first.

   Nothing tells the office that two ready claims compete. Should it be warned, or should a claim need an
   upload of its own that shows the fault's return?
2. **A garage with two claims on a vehicle loses one if it uploads them a claim at a time.** One visit mends
   P0301 and P0420, with a claim for each. Ann uploads before 100, after 100 and drive 110 to the first. The
   same before 100 then gets 409 `cycles_went_down` in the second, and no new scan can show the mended fault.
   Sending each export to both claims in turn works, but README.md doesn't tell a garage to.
3. **There are two more ways into the first review's gap 1, where a refused scan leaves no trace.** Ann's A is
   `ready`, and her drive 115 shows P0301. In both cases A was then verified with 200.
   - She sends it to her verified claim for P0420 on that vehicle, and gets 409 `already_verified`.
   - She has used her 1 GiB, and gets 403 `over_quota`, with just that word as its message. README.md doesn't
     give that refusal. Turning a claim down frees none of the quota.
4. **A scan that shows a fault can be refused because its vehicle has too many scans in other claims.** An
   upload gets about a second to send every claim back, where a strike gets 20, and README.md gives only the
   strike's limit. With 320 nearly full claims of 50 codes, Bob's before 115 got 422 `over_cpu` once, and
   was accepted on a retry. One took 0.8 s with one garage's 19 claims, each grown to 8,000 scans as in the
   first review's gap 6, and 1.0 s once a second garage had added 100,000 scans. That was about two hours of
   uploads, and no lasting refusal was seen. But nothing bounds the growth, and a garage whose `ready` claim
   that scan would send back has a reason to try.

## Since those reviews
The first review's gap 2, and the second's gap 1, have been dealt with, as have the first's gap 6 and the
absurd drive in its gap 5. A 409 no longer hides a fault (the first's gap 1 and the second's gap 3), though a
lack of room still does. README.md now warns of that, and of the second's gap 2. The owner has left the rest as
they are.
