# Notes

## Open questions
- Should a refused export be kept whole? It's kept only as borrowed copies, each with just its claim's
  codes, like a deleted claim's scan. So if it also shows a code whose count is stopped, and the scan
  that stopped that count is later struck, that claim isn't sent back by it unless a copy shows the code.
- Should a count also be measured against the vehicle's other claims, or against when it was received? A
  claim's first upload has nothing before it, and `taken` is the tool's word. So a claim that starts at
  999999000, or has a drive at 200000000 dated 9999, is still verified, and blocks its vehicle for good.

## Rules that must always hold
A scan is *standing* unless the office has struck it out. Rules 1, 2, 4, 9 and 12 are about standing scans.

1. The office never pays for a fault that came back: a claim is verified only if an after-repair
   scan and every later scan lack every claimed code, over the required number of drive cycles.
2. A code that reappears, even as pending or in another claim's scan, sends the claim back and
   restarts its count at zero. A turned-down claim's count stops too, though its status stays. An
   after-repair scan from before the code was seen doesn't clear it.
3. A scan is never misread: an entry that isn't one of the letters and four hexadecimal digits is
   refused with its line number, and so is an export that was cut short.
4. A vehicle's drive-cycle count never goes down from one scan to the next.
5. Only the office verifies or deletes a claim. Only a verified claim has a page, and it never
   changes again.
6. Every accepted export is kept, byte for byte, for as long as a claim that cites it exists.
7. A garage can't read another garage's claims or upload to them, and a scan tool can only upload.
   It learns nothing of another's claims but what README.md lists.
8. A claim's scans are all of its own vehicle, and the first is a before-repair scan that shows every
   claimed code. That one stands, unless the claim has been turned down. If it's then reopened, its
   standing scans begin with such a scan, if it has any.
9. The status and counts that callers see, and that the page prints, are those that the claim's stored
   scans call for.
10. An office account that was shut out can do nothing more, and one office account always remains.
11. Data from an earlier version opens, with every claim's status, scans and page as they were.
12. The office pays for a code on a vehicle again only if the fault came back after the repair that it
    last paid for.
13. A strike never hides a code that a standing scan found.
14. Only the office strikes a scan or turns a claim down, and neither loses an export or changes a
    verified claim.
15. A claim is never verified on the strength of a struck scan, or while it's turned down.
16. Only the office reopens a claim. That loses no scan or export, and changes no other claim.
17. A claim never has both `turned_down` and `reopened`.
18. A readable export that gets 409 stops each running count whose code it newly shows, unless its VIN is
    wrong or its count too low.
19. A claim isn't verified on a count that jumped too far from one of its own standing uploads to the next.
20. A claim isn't verified while another garage has a `counting` or `ready` claim on that vehicle that shares
    a code.

## Other rules
- A claim that was sent back can still be verified, but only from a new after-repair scan. The code's
  count stays at zero until then, however many clear scans follow.
- A code counts until the office verifies the claim, even if it reappears after the required cycles.
- A vehicle's scans span claims and garages. So a count can't be below any that the vehicle has
  reported, and a claimed code in another claim's scan sends this claim back too.
- A garage may claim any vehicle, and its scans are taken at their word. A false one can send a rival's
  claim back, and the office can download that export and strike it.
- A refused export or a deleted claim's scan counts only if a claim has borrowed it. Nothing then says
  which garage sent it.
- The tools' clocks only ever refuse an after-repair scan, and never excuse a code. So a slow clock can
  get a good scan refused until the count goes up, and a code in an older scan still sends a claim back.
- One setting gives the required cycles. A claim keeps the number that it was opened under.
- A count that's too high blocks the vehicle until the office strikes the scan or deletes every claim
  that cites it, and for good if one of them was verified.
- A strike can't be undone. A claim may be turned down and reopened any number of times, and keeps only
  the latest of those decisions.
- A strike changes a turned-down claim's counts too, though what it uncovers is borrowed only when that
  claim is reopened.
- An export that was refused while its claim was turned down has to be sent again, and is judged as a new
  one. So it's too late if the vehicle's count has gone up since.
- A deleted claim's first scan can be struck through a claim that borrowed it.
- A `drive` scan is refused until there's an after-repair scan. Later scans may be of any stage.
- A second after-repair scan doesn't restart a count that's still running.
- Scans count in the order that they're accepted. `taken` times are compared only between scans with
  the same count: an after-repair scan gets 409 `fault_seen_later` if it lacks a claimed code that a
  later one shows, in any of the vehicle's claims. Equal times are taken in either order.
- An export that was already uploaded to a claim gets 200 there and the same scan's id, and changes
  nothing, even if the claim has been turned down. Nor does it send that claim back when it's uploaded
  to another, for as long as the first upload stands. So two different scans have to differ somewhere,
  as in their `taken` times.
- Another claim's scan, or a refused one, is added to a claim only if it restarts a count there, or would
  have but for a struck scan. Only the office can download it or see its hash, which isn't on the page.
  It doesn't count as uploaded to this claim.
- The scan that shows that a fault came back has to be among the ready claim's own, borrowed or not. One
  that's only in another claim doesn't let it be verified.
- A deleted claim is gone at once, and its scans stop counting. They're removed before the reply, or by
  the service itself if that's cut short, and count toward their sender's quota until then.
- A code that a claim names twice is claimed once.
- The office can't open claims, upload scans or make keys.
- A new password ends an account's sessions and keys, so that's how the office shuts a garage out. The
  office can sign in as a garage whose password it has set, until the garage changes it.
- Any office account can shut out any other, and that can't be undone. Its login gets 403 `shut_out`, and
  its name stays taken, so the name on a page never comes to mean someone else. Garages' passwords
  stay as they are, so the office has to reset any that the leaver knew.
- An export may have 64 KiB and 200 different codes. A claim may have 50 codes, a description of 2,000
  bytes and 1,000 scans, struck or not, after which it takes only a scan in which a code reappears.
  If it's `sent_back` by then, it refuses every after-repair scan, though it may borrow one. That's 409
  `too_many_scans`, unless the VIN, the count or `fault_seen_later` refuses the scan first.
- A garage may have 10,000 unfinished claims, 20 of them on one vehicle, 100 keys, and a million
  exports that take 1 GiB in all. That can be more than the memory holds, as README.md says.
