# Repair Scan Verification

This is an HTTP service for a warranty office, which pays a garage for a repair only if the fault stays
fixed. The garage opens a *claim* for some trouble codes on a vehicle. It then uploads diagnostic *scans*
from before the repair, after it, and after the vehicle has been driven. Each scan is sent as a short text
file, called an *export*. Once every claimed code has stayed cleared for the required number of drive cycles,
the office verifies the claim, and the garage gets a page to print. If a code comes back, the claim is sent
back, and that code's count starts again.

Begin with the example below. [Limits](#limits) says what the service doesn't catch, and
[the last section](#whats-proved-and-whats-only-tested) says what's proved and what's only tested. NOTES.md
has the rules that must always hold, and some finer ones.

## Running it
From the project's top folder, build the server and start it. It keeps running until you press Ctrl-C.

```sh
stet build
OFFICE_NAME=office OFFICE_PASSWORD='a long secret' tmp/main
```

Open a second terminal in the same folder, and run these commands there. They take one claim from start to
finish, and need Python 3 and curl 7.82 or later.

```sh
url=http://127.0.0.1:8080
call() { curl -sS -w '\n' "$@"; }
field() { python3 -c "import json, sys; print(json.load(sys.stdin)['$1'])"; }

# The office signs in, and adds a garage.
office=$(call $url/login --json '{"name":"office","password":"a long secret"}' | field token)
ann='{"name":"anns-autos","password":"another secret"}'
call $url/garages --oauth2-bearer $office --json "$ann" | field name

# The garage signs in, makes a key for its scan tool, and opens a claim.
garage=$(call $url/login --json "$ann" | field token)
key=$(call $url/keys --oauth2-bearer $garage \
  --json '{"label":"Bay 1","password":"another secret"}' | field key)
claim=$(call $url/claims --oauth2-bearer $garage \
  --json '{"vin":"1HGCM82633A004352","codes":["P0301"],"description":"New coil"}' | field id)

# The scan tool uploads three exports.
for scan in before after drive; do
  call $url/claims/$claim/scans --oauth2-bearer $key --data-binary @samples/$scan.txt
done

# The office verifies the claim, and the garage saves its page.
call -X POST $url/claims/$claim/verification --oauth2-bearer $office | field status
curl -sS $url/claims/$claim/verification --oauth2-bearer $garage -o tmp/verification.html
```

They print these lines, with a different id for each scan:

```text
anns-autos
{"id":"…","claim_status":"awaiting_after"}
{"id":"…","claim_status":"counting"}
{"id":"…","claim_status":"ready"}
verified
```

Open tmp/verification.html in a browser to see the page. The service remembers this repair, and won't take it
twice. So to run the example again, stop the server and start it with `DATA` set to a new folder.

The server reads these settings from its environment.

| Setting | Meaning | Default |
|-|-|-|
| `OFFICE_NAME`, `OFFICE_PASSWORD` | These add an office account. Start once with another name to add another. A name works only once. | none |
| `REQUIRED_CYCLES` | New claims need this many drive cycles, from 1 to 1,000. A claim keeps the number that it was opened under. | 10 |
| `HOST`, `PORT` | The server listens here. | 127.0.0.1, 8080 |
| `DATA` | This folder holds the data and the exports. | data |

## How a claim is judged
Each scan reports the vehicle's drive-cycle count, which may never go down. Each claimed code has a count too,
which is how many cycles it has stayed cleared since an after-repair scan.

A claim's status goes from `awaiting_before` to `awaiting_after`, `counting`, `ready` and `verified`. It's
*unfinished* until it's verified or the office turns it down. A claimed code in a scan after the repair makes it
`sent_back`. That code's count then stays at zero, however many clear scans follow, until a new after-repair
scan lacks it.

The office can *strike* a scan that's false or mistyped, and a scan that it hasn't struck is *standing*. Only
standing scans count. While a claim is sent back, each code whose count is stopped has `seen_in`, the id of the
claim's latest standing scan that shows it.

### Borrowed scans
A fault counts whoever finds it. When a scan shows a code that another unverified claim on the vehicle is
counting, that claim *borrows* the scan. This means that it gets a copy, which is marked `from_other_claim`, has
only that claim's own codes, and stops their counts. A claim borrows no scan that wouldn't stop one of its
counts. Only the office can download a borrowed scan's export or see its hash, which isn't on the page.

### Refused exports
An export that gets 409 may still show that a fault is back. If it has its claim's VIN, and a count no lower
than the vehicle's last, every claim whose count it would have stopped borrows it, even the one that it was
sent to. It's then a standing scan like any borrowed one: it's marked `from_other_claim`, later counts can't
be below it, and only the office can download or strike it. If no claim borrows it, it isn't kept. If it's
sent again, it's judged as new.

A garage with two claims on a vehicle should **send each export to both before it sends the next.** Once the
vehicle's count has gone up, an earlier export gets 409 `cycles_went_down`.

### Verifying
The office verifies a claim that's `ready`, unless one of three checks stands in the way.

A repair is paid for once. For each code that a ready claim shares with a verified claim on its vehicle,
from any garage, it needs a scan that shows the code at a count at least as high as the verified claim's
last. Otherwise verifying gets 409 `repair_already_verified`, with that claim's id in the message.

A count may rise by at most 100 from one of a claim's own standing uploads to the next, plus 100 for each
whole 24 hours by which the second was taken later. An upload that goes further is accepted, but verifying then
gets 409 `count_too_high`, with the first such scan's id in the message. The office can strike the scan.

While another garage has a `counting` or `ready` claim on the vehicle that shares a code, verifying gets 409
`competing_claim`, with the oldest such claim's id in the message. The office chooses by turning one down.

Verifying makes those three checks in that order, after `already_verified` and `not_ready`. A claim that they
refuse stays `ready`.

## The export format

    REPAIR-SCAN 1
    vin 1HGCM82633A004352
    stage before
    taken 2027-01-07T09:30:00Z
    cycles 412
    code P0301 stored
    code U0100 pending
    end

The first five lines come in that order. `stage` is `before`, `after` or `drive`, and `cycles` is the
vehicle's drive-cycle count. Each `code` line has a capital P, C, B or U and four hexadecimal digits in
either case, and then `stored`, `pending` or `permanent`. The last line is `end`. Lines end with LF or
CR LF. Blank lines are skipped, and so are comments, which start with `#` and have no other kind of line
break inside them, such as a bare CR. Anything else refuses the whole export, with a 400 such as
`{"error":"bad_export","message":"line 7: …","line":7}`.

## Routes
Callers send a session's token, or a scan tool's key, as a bearer token. A garage sees only its own
claims. An error has a code in `error` and a sentence in `message`.

| Route | Who | What |
|-|-|-|
| `POST /login`, `POST /logout` | Office, garage | Logging in takes `name` and `password` |
| `PUT /password` | Office, garage | Takes `password` and `new_password` |
| `POST /garages`, `GET /garages` | Office | Adds a garage by `name` and `password`, or lists them |
| `PUT /garages/:id/password` | Office | Sets a garage's `password` |
| `GET /office-accounts` | Office | The office accounts that can sign in |
| `DELETE /office-accounts/:id` | Office | Shuts another office account out for good, and ends its sessions |
| `POST /keys`, `GET /keys`, `DELETE /keys/:id` | Garage | Its scan tools' keys. A new one takes `label` and `password` |
| `POST /claims` | Garage | Takes `vin`, `codes` and `description` |
| `GET /claims`, `GET /claims/:id` | Office, garage | The status, and each code's count. Filter the list by `vin` and `status` |
| `POST /claims/:id/scans` | Garage, scan tool | The body is an export. A scan that the claim can't take gets 409 |
| `GET /claims/:id/scans` | Office, garage | What each scan found |
| `GET /claims/:id/scans/:scan_id` | Office, garage | The export, as it was sent |
| `POST /claims/:id/scans/:scan_id/strike` | Office | Strikes a scan out. Takes `reason`, and returns the claim |
| `POST /claims/:id/turn-down` | Office | Ends an unfinished claim. Takes `reason`, and returns the claim |
| `POST /claims/:id/reopen` | Office | Undoes a turn-down. Takes `reason`, and returns the claim |
| `POST /claims/:id/verification` | Office | Verifies a claim that's `ready` |
| `GET /claims/:id/verification` | Office, garage | The printable page |
| `DELETE /claims/:id` | Office | Deletes a claim that isn't verified, with its exports |
| `GET /healthz` | Anyone | Whether the server is ready |

Lists of claims and scans come oldest first, in pages of at most `limit` (50, up to 200). Pass a
page's `next` as `from` to get the one after it.

## Striking a scan, turning a claim down and reopening it
Each takes a `reason` of 1 to 2,000 bytes, and is recorded as `{"by":…,"at":…,"reason":…}`, in the scan's
`struck` or the claim's `turned_down` or `reopened`. Those and `seen_in` are left out where they don't
apply.

**A strike** covers an upload and every borrowed copy of it, whichever is named. The same export in
another claim is another scan. A struck scan counts for nothing but the limits on size, so a claim may move
forward, or back as far as `awaiting_after`. It's still listed, its export can still be downloaded, and the
page marks it "Struck out". In the same step, each unfinished claim borrows the standing scans that it would
have borrowed without the struck one, in the order that they were accepted.
A strike gets 409 with the first of these that applies:
- `already_struck`.
- `already_verified`, if any verified claim has the scan.
- `first_scan`, if it's the first standing scan of a claim that isn't turned down.

**A turned-down claim** has the status `turned_down`, and is finished. It leaves the garage's quotas of
claims. It goes on borrowing each new scan that stops one of its counts, and stays `turned_down`. A new
export or a second turn-down gets 409 `turned_down`, and verifying gets 409 `not_ready`. Its standing scans
still count for the vehicle, until they're struck or the claim is deleted. Turning down a verified claim
gets 409 `already_verified`.

**A reopened claim** is unfinished again, with the same required cycles, and its struck scans stay struck.
In the same step, it borrows any standing scans that it missed, as when a strike uncovered them while it was
turned down. If its fault was found meanwhile, it comes back `sent_back`. It has `reopened` in place of
`turned_down` until it's turned down again. That stays once it's verified, but isn't on the page. Reopening gets
409 with the first of these that applies:
- `already_verified`.
- `not_turned_down`, if the claim is unfinished.
- `too_many_claims`, if its garage's quotas have no room for it.
- `first_scan_struck`, if it has standing scans, and they no longer begin with a before-repair scan that
  shows every claimed code.

## Limits
### What it takes on trust, and can't undo
- **Scans are taken at their word.** A garage may claim any vehicle, so a false scan can send a rival's claim
  back. The office can download that export and strike it. If the export was refused, or its claim has been
  deleted, nothing says which garage sent it.
- **An absurd first count, or a date far in the future, is still verified.** A count is measured only against
  the claim's own previous upload, and `taken` is the tool's word. So a claim can start at 999999000, or have a
  drive at 200000000 that's dated 9999. A count that's too high blocks the vehicle's true scans until the office
  strikes it or deletes every claim that has it, and for good if one of those was verified.
- **A wrong clock can get a good after-repair scan refused** until the vehicle's count goes up. That happens if
  its own tool's clock is slow, or a scan that shows the fault at that count is dated in the future.
- **A strike can't be undone.** Uploading the export to its claim again gets 200 and changes nothing, which a tool
  may take for success. Striking a turned-down claim's first scan can keep it from ever being reopened.
- **A wrong turn-down can cost a garage a good repair.** An export that the claim refused meanwhile has to be sent
  again, which is too late if the vehicle's count has gone up. And if the fault came back and another claim was
  paid for it, the reopened claim is sent back, and can't be paid for the first repair.
- **Verifying doesn't read the exports.** A claim is verified even if they're damaged or missing on the disk.
  Only a download notices, and gets 503.

**Neither a strike nor a reopening brings back all that a refused export or a deleted claim's scan found.**
All that's left of such a scan is the copies that claims borrowed, each with just that claim's codes. A claim
borrows from those, but a code that none of them shows is lost. So where a rival's scan may be true, turn its
claim down, and don't delete it.

### Size and time
A claim with 1,000 scans takes only one in which a code reappears. Once it's also `sent_back`, every
after-repair scan gets 409 `too_many_scans`, so the repair needs a new claim.

**An export that's refused for lack of room leaves no trace,** even if it shows a fault, so a `ready` claim
can still be verified. That's 403 `over_quota` once a garage's exports would take more than 1 GiB, or 507 if
it has a million of them or the service is full. An export that a claim would have borrowed gets those in place
of its 409. Deleting a claim frees the exports that no other cites, and turning one down frees nothing.

**An upload can run out of time on a crowded vehicle.** It gets about a second to work out again every claim
that borrows it, and past that it gets 422 `over_cpu` and leaves no trace. That has been seen with 320 nearly
full claims on one vehicle, where a retry got through. Nothing limits how many garages claim a vehicle, or how
many turned-down claims it has, and those borrow too. The office can delete the ones that it doesn't need.

A strike goes through the vehicle's scans once for each claim that has the scan, and other writes wait
for it. That takes about a second with 20 full claims on one vehicle, and seven to ten with 60. Past 20
seconds it gets 422, and the office has to turn some of those claims down first. Reopening goes through the
vehicle's scans once, which takes about a tenth of a second with 20 full claims.

### Memory
What each scan found is kept in memory, and one with 200 codes takes about 16 KB. So a garage that fills
its 1 GiB with those takes over 4 GB. Once three quarters of the machine's memory, or of `STET_MEMORY`,
is in use, new claims and scans get 507, and so may a strike, a turn-down or a reopening. The office can
then delete unverified claims of any size, and the room comes back within moments.

Deleting can't be promised to make room. Verified claims can't be deleted, and a full service may answer
a login with 503 or 507, especially one with less than 112 MB. A session that's already open still works.
If there's none, or anything else is refused, restart with a higher `STET_MEMORY`, such as twice as much,
on a machine that has it. Then sign in and delete what should go, before you lower it again.

## What a garage can learn about the others
A garage sees no other's claims, but the rules about a vehicle's scans tell it these things. It can
open a claim on any VIN, so they go for any vehicle.
- **The vehicle's highest drive-cycle count,** since a lower one is refused.
- **That a code which it's counting has been found again.** Its claim gets a scan marked
  `from_other_claim`, with the cycle count, when it was taken and received, and which of this claim's
  codes it showed. That doesn't give the other garage or claim, the stage, any other code, whether the
  scan was accepted there, or the export or its hash.
- **That some other claim, even a turned-down one, was counting a code which its refused export showed.** The
  409 is the same either way. But the export is kept only if it's borrowed, and it then refuses lower counts
  and earlier after-repair scans, and takes up its sender's quota. If there's no room for it, it gets 403 or
  507 in place of the 409.
- **That a code was found at the vehicle's highest count, and when that scan was taken,** since an
  earlier after-repair scan is refused.
- **That a scan which it borrowed has been struck, when, and by which office account,** but not why. So it
  knows that no claim with that scan had been verified, and that if the scan was a claim's first, that
  claim has been turned down or deleted.
- **That a code was found while its own count was stopped.** If the scan that stopped the count is struck,
  its claim borrows that one late, and is told as much of it as above. If its own upload was struck, that
  may be the same export in another claim, which it can guess from the count and the time.
- **That a code was found while its claim was turned down,** since the claim goes on borrowing.
- **That some other scan of the vehicle has been struck or deleted,** since a count or an after-repair scan
  that was refused is then accepted.
- **That no other garage had a `counting` or `ready` claim for its codes,** at the moment when its own claim
  was verified. Only the office sees a `competing_claim` refusal, though a garage may guess it from the wait.
- **Whatever the office writes in a reason** for striking the garage's own upload, or for turning its claim
  down or reopening it.

An export also counts toward its sender's quota for as long as any claim cites it. So a garage at
its limit could notice that another's claim does.

## What's proved, and what's only tested
Stet's compiler can prove a statement about the code for every possible request, where a test tries only some.
`stet prove` checks the proofs, and `stet test --scripts` runs the tests.

**The rules that decide whether the office pays are proved.** Going by the scans that the service has stored:
- A claim is verified only if it showed the fault, and its codes then stayed cleared for the required cycles.
- The same drive cycles are never paid for twice, for one code on one vehicle. That's proved from an empty data
  folder onward, and not of data that an earlier version saved.
- A claim isn't verified while its count jumps too far, or a rival's claim competes with it.
- When an upload is accepted, it stops the count of each code that it shows in the vehicle's unverified claims,
  apart from any that already has that same export.
- Only the office verifies, turns down, reopens or deletes a claim, or strikes a scan. A verified claim never
  changes.

It's also proved that the function which reads exports accepts only the format above, and misses no `code` line.

**The work around those rules is only tested.** That includes signing in, storing what an export said, saving a
refused export's fault before the reply, keeping exports through crashes, keeping one garage's claims from
another, and what the page prints. It's also only tested that a good request is accepted, and that a bad one
gets the right refusal.

The rest of this section gives each statement exactly, with its exceptions, for someone who is reading the code.

### In detail
The proofs take the store's own claims on trust, and say nothing of a request that panics. They're about
the scans that the service holds, so a refused export or a deleted claim's scan counts for nothing in them,
unless a claim borrowed it. They also start from what was stored. These are only tested:
- A claim is stored with the codes that its garage sent, and the required cycles that were set.
- A stored scan says what its export says.
- Only the office's accounts are signed in as the office.

**Proved of every route, and also checked on every change**
- A claim is verified only if its repair has lasted. That is, its standing scans begin with a before-repair
  scan that shows every claimed code. They include an after-repair scan that lacks them all, as does every
  one accepted since, over at least the required cycles.
- Only the office verifies, turns down, reopens or deletes a claim, or strikes a scan.
- Once a claim is verified, it's never changed or deleted, it takes no scan, and no more of its scans can
  be struck.
- A turned-down claim takes no upload and isn't verified, until it's reopened. A claim never has both
  `turned_down` and `reopened`.
- A claim's garage, VIN, codes, description and required cycles never change. While it exists, none of its
  scans is removed, or changed except by being struck, once.
- No change lowers the number of scans by more than 20. That a full service has the memory for such a
  change is only tested.
- A new scan has its claim's VIN. Its count is at least that of every standing scan of the vehicle, unless
  it's a borrowed copy of one of them.
- Only a claim's garage uploads to it. A borrowed scan shows only codes that the borrowing claim names, and
  never counts as an after-repair scan.

**Proved of every route**
- A borrowed scan has a standing scan's id, export and count, and the times when that was taken and
  received. The exception is a garage's request that adds only borrowed scans, as a refused export does.
  Those agree with each other in all of these.
- A new upload stops the count of each code that it shows, in every unverified claim on that vehicle,
  apart from one where the same export is already a standing upload.
- An after-repair scan isn't accepted if the vehicle already has a later standing scan that shows a
  claimed code that it lacks. Later means a higher count, or the same one and a later `taken` time.
- A claim isn't verified if one of its own standing uploads jumps too far above its previous one, or while
  another garage has a `counting` or `ready` claim on the vehicle that shares a code.
- A strike leaves no copy of the scan standing.
- Reopening a claim changes no other claim and no stored scan, and adds scans only to that claim.
- After a strike or a reopening, a code's count can't run from an after-repair scan if a standing scan of
  the vehicle was accepted later and shows that code. That's proved of the reopened claim, and of each
  unfinished claim that had the struck scan. That other claims have nothing to borrow is only tested.
  There are two exceptions:
  - If the claim had already borrowed that scan, only the codes in its own copy count.
  - If the same export is one of the claim's own standing uploads, only that upload counts.

**Proved of every route, from an empty data folder onward.** Nothing checks these of data that an earlier
version saved.
- Each claim's saved status and counts are those that its standing scans call for. A count is the
  cycles from the first after-repair scan since its code was last seen to the latest scan, or zero if
  there's no such scan. An unfinished claim is `ready` exactly when its repair has lasted, and then no
  count is short of the required cycles.
- Two verified claims never count the same drive cycles for a code on a vehicle. The second is verified
  only if one of its standing scans shows the code, at a count at least as high as the first claim's last.

**Proved of one function.** That the routes call these with the right values, and send what they
return, is only tested.
- `scan_format.parse` accepts only the format above, and any export in it with up to 200 entries. It
  returns the header's values and exactly the entries' codes, and misses no `code` line. A refusal
  names the first line that's wrong, or the one past the last if `end` is missing. The refusal's
  wording, the exact limit on codes, what counts as a VIN or a time, and that no odd line ending hides
  a code are only tested.
- A text is read as a trouble code exactly when it's one of the letters and four hexadecimal digits.
- `State.last_cycles` is the highest count among the vehicle's standing scans.
- `State.has_later_fault` calls an after-repair scan outdated only if a later standing scan shows a claimed
  code that it lacks. A scan whose count is too low is left out, since it's refused anyway.
- `intake.refusal` lets a repaired, unfinished claim take its vehicle's next scan, unless that's an
  outdated after-repair scan, or the claim is full. A full claim takes it if a code reappears, unless it's an
  after-repair scan and the claim is `sent_back`. Each upload that a full claim takes stops a count and starts
  none.
- `intake.add_scan` stops the count of each code that an export shows, in every unverified claim on the
  vehicle, whether it accepts the export or refuses it. It spares a claim where the same export is already a
  standing upload, and changes nothing if the VIN is wrong or the count too low. A claim borrows the scan only
  if it stops a count there, and gets its export, count and times. If it reports a refusal that no claim
  borrowed, it has changed nothing.
- `payment.find_payment` names a verified claim exactly when one stands in the way, and it's one that does.
- `payment.find_jump` names a scan exactly when one jumps too far, and it's the first that does.
- `payment.find_rival` names a claim exactly when one competes, and of those it has the lowest id.
- `strikes.strike` strikes the scan that's named and none with another id. It adds scans only to unfinished
  claims, each with exactly the claimed codes that the vehicle's standing copies of it show.
- `reopening.reopen` changes nothing if it refuses. Otherwise it records the decision, and each scan that it
  adds has exactly the claimed codes that the vehicle's standing copies of it show.
- `claims.view` gives a claim's saved status and counts. While it's sent back, each stopped code's `seen_in`
  is the claim's latest standing scan that shows it.
- `access.visible_claim` and `access.export` give a garage only its own claims and uploads. The list of
  claims uses neither, and is only tested.
- `access.permit_shutting_out` lets the office shut out any office account that can sign in, but its own.

**Checked on every upload**
- A new scan's id sorts after those of the claim's other scans. The proofs take the order of ids for the
  order in which scans were accepted. Between one claim's scans and another's, that rests on the store.

**Checked on every strike and reopening**
- The standing scans of each claim that it touches are still in the order of their counts.

**Only tested**
- A garage's replies don't depend on another's claims, beyond the section above. Seven scenes are
  each run with and without a secret, and every route's replies are compared. Timing isn't.
- Good requests are accepted, and bad ones get the right refusal. Generated histories of claims that
  share a vehicle are compared with a model, in src/clerk.tests.
- What claims borrow from a refused export is saved before its 409 is sent, and an export that's refused for
  lack of room leaves no trace.
- Uploads take a claim no further than 1,000 scans and one more for each code, counting those that it borrows.
  A strike can restart a count, and so make room for more.
- A strike or a reopening borrows no more than the scans that would have stopped a count, and a borrowed
  scan's reason is kept from its garage.
- A reopened claim takes its place among its garage's 20 on a vehicle. The limit of 10,000 is checked by the
  same function, and no test reaches it.
- An account that was shut out can't sign in or use its sessions, even after a restart. If two shut each
  other out at once, one remains.
- A key can only upload, and the office can't open claims or make keys.
- Exports come back byte for byte, through crashes, disk faults and retries.
- A deleted claim's scans and exports all go, even after a crash, and a full service can be emptied.
- Only a verified claim has a page, and what's on it.

That an earlier version's data opens rests on `stet check`, which compares the stored types with those
in saved/. No test opens such data.
