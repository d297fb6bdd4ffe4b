# Notes

## Rules that must always hold
A scan is *standing* unless the office has struck it out. Rules 1 to 6 and 8 are about standing scans alone.

1. The office never pays for a fault that came back. A claim is verified only if an after-repair scan and
   every later scan lack every claimed code, over the required number of drive cycles.
2. The office pays for a code on a vehicle again only if the fault came back after the repair that it last
   paid for.
3. A claim isn't verified while it's turned down, while its count jumps too far from one of its own uploads
   to the next, or while another garage has a `counting` or `ready` claim on the vehicle that shares a code.
4. A fault that's found counts. A code that reappears, even as pending, restarts its count at zero in every
   unverified claim on the vehicle, and sends each back unless it's turned down. That's so whichever claim
   the export was sent to, and even if it gets 409, unless its VIN is wrong or its count too low. Neither an
   after-repair scan from before the code was seen nor a strike of another scan hides it.
5. A vehicle's drive-cycle count never goes down from one scan to the next, across all claims and garages.
6. The status and counts that callers see, and that the page prints, are those that the claim's stored
   scans call for.
7. A scan is never misread. An entry that isn't one of the letters and four hexadecimal digits is refused
   with its line number, and so is an export that was cut short.
8. A claim's scans are all of its own vehicle. Unless it's turned down, the first is a before-repair scan
   that shows every claimed code.
9. Only the office verifies, turns down, reopens or deletes a claim, or strikes a scan.
10. Only a verified claim has a page, and nothing changes that claim or its scans again.
11. A claim loses no scan while it exists. Every accepted export is kept, byte for byte, for as long as a
    claim cites it.
12. Reopening a claim changes no other, and a claim never has both `turned_down` and `reopened`.
13. A garage can't read another garage's claims or upload to them, and a scan tool can only upload. A garage
    learns nothing of another's claims but what README.md lists.
14. An office account that was shut out can do nothing more, and one office account always remains.
15. Data from an earlier version opens, with every claim's status, scans and page as they were.

## Other rules
**Scans and counts**
- A `drive` scan is refused until there's an after-repair scan. Later scans may be of any stage.
- A second after-repair scan doesn't restart a count that's still running.
- A code counts until the office verifies the claim, even if it reappears after the required cycles.
- A code that a claim names twice is claimed once.
- Scans count in the order that they're accepted, so a code in a scan that was taken earlier still sends a
  claim back. An after-repair scan gets 409 `fault_seen_later` if it lacks a claimed code that a scan with the
  same count and a later `taken` time shows, in any of the vehicle's claims. Equal times are taken in either
  order.
- An export that was already uploaded to a claim gets 200 there and the same scan's id, and changes nothing,
  even if the claim has been turned down. Nor does it send that claim back when it's uploaded to another, for
  as long as the first upload stands. So two different scans have to differ somewhere, as in their `taken`
  times. An export that a claim has only borrowed doesn't count as uploaded to it.
- To be paid for a fault that came back, a claim has to have the scan that shows it, borrowed or not. One
  that's only in another claim isn't enough.

**The office's decisions**
- A claim may be turned down and reopened any number of times, and keeps only the latest of those decisions.
- A strike changes a turned-down claim's counts too.
- A deleted claim is gone at once, and its scans stop counting. They're removed before the reply, or by the
  service itself if that's cut short, and count toward their sender's quota until then. Its first scan can
  still be struck through a claim that borrowed it.

**Accounts**
- A new password ends an account's sessions and keys, so that's how the office shuts a garage out. The office
  can sign in as a garage whose password it has set, until the garage changes it.
- An office account that was shut out gets 403 `shut_out` at its login. Its name stays taken, so the name on a
  page never comes to mean someone else. The office has to reset any garage's password that the leaver knew.

**Sizes**
- An export may have 64 KiB and 200 different codes. A claim may have 50 codes and a description of 2,000 bytes.
- A garage may have 100 keys and 10,000 unfinished claims, 20 of them on one vehicle.
- A full claim gives a wrong VIN, a low count and `fault_seen_later` as its reason before `too_many_scans`.
  Even when it refuses every after-repair scan, it may borrow one.
