# Reviews

## 2027-01-07, at 68547d2
**No bug was found.** All of this was tried on the built server:
- 1,768 random histories of uploads, repeats, strikes, turn-downs, reopenings, reviews and deletions, with
  up to five claims on a vehicle. After each step, the unfinished claims' counts were worked out again
  from all of the vehicle's standing scans. They agreed, and every export came back byte for byte.
- Odd times, counts, reasons, names, descriptions and list filters. A stranger, another garage and a key
  on each route under `/claims/:id` but the upload.
- 200 races of two reopenings, a review and a rival's fault. Two reopenings for the last of a garage's
  10,000 places, of which one got it.
- 60 claims of nearly 1,000 scans on one vehicle. An upload that sent them all back took 0.4 s, and a
  reopening 0.2 s. A strike took about 10 s, where README.md says seven. Killed midway, it left no trace.
- Full memory, a restart after a kill, a linked data folder, a second server on one folder, a log cut
  short, and exports that were changed, cut or removed on disk. No damaged data was served.
- Data from 41a6838 and d2361f5, on which a strike and a reopening then worked. Statuses and scans read the
  same. So did pages, but that those from 41a6838 no longer give a borrowed scan's hash, which was a leak.

### For the owner to decide
README.md or NOTES.md allows each of these, but each can hurt someone. The worst come first. Ann's claim A
is for P0301, and is `ready` with before 100, after 100 and drive 110, unless it says otherwise.

1. **The office can pay for a fault that the service was told about, since a refused scan leaves no trace.**
   In each of these cases A was then verified with 200. Should the office be warned?
   - A is turned down, Ann's drive 115 with P0301 gets 409 `turned_down`, and A is reopened as `ready`.
     Ann has no reason to send it again.
   - The memory is full, and the same scan gets 507. Verifying still works, and one garage can fill the
     memory: about 5,000 scans did at 128 MB.
   - Bob's before 115 shows P0301, but gets 409 `code_not_shown`, since his claim also names C0035.
2. **Deleting a claim can erase a fault that a turned-down claim never heard of.** A is turned down, Bob's
   before 115 shows P0301, and the office deletes Bob's claim. A is reopened as `ready`, and verified. Had A
   not been turned down, it would have kept that scan. Nothing warns the office when it deletes.
3. **A wrong turn-down can still cost a garage a good repair.**
   - A is turned down. The fault returns at 5000, and Bob repairs it and is paid. A is reopened as
     `sent_back`, and after clear scans at 5010 and 5020, verifying gets 409 `repair_already_verified`.
     Decided on time, A would have been paid. This belongs with NOTES.md's first open question.
   - A has only before 100 when it's turned down, so its after 100 is refused. Another claim then gets a
     scan at 101. Once A is reopened, that after 100 gets 409 `cycles_went_down`.
4. **A strike on the wrong scan can't be mended.** If the office strikes the first scan of the turned-down A,
   reopening gets 409 `first_scan_struck`. If that was A's only scan, it's reopened as `awaiting_before`,
   but sending the export again gets 200 and changes nothing, which a tool would take for success.
5. **Nothing questions an absurd count or date.** A drive at 999999999, dated seven years before the repair,
   made a claim `ready`. Once that's verified, no true scan of the vehicle can be accepted again. A
   before-repair scan dated 9999 got the after-repair scan at the same count refused.
6. **A claim can grow far past 1,000 scans.** A claim for two codes took 3,000 after-repair scans that showed
   each code by turns, since each was a reappearance. Every upload reads them all, while other writes wait.
7. **A claim is verified even if its exports are damaged or missing on disk.** Only a download notices,
   with 503.
