# Notes

## Open questions
- **Can a claim that was sent back still be verified?** The spec wants every scan after the repair
  to be clear, and also says that a code's count restarts. Here it can, but only from a new
  after-repair scan. The code's count stays at zero until then, however many clear scans follow.
- **Does a code count if it reappears after the required cycles?** Here it does, until the office
  has verified the claim. After that the claim is final, and takes no more scans.
- **Is "each scan of a vehicle" wider than one claim?** Here it covers every claim and garage. So a
  count can't be below any that the vehicle has reported, and a claimed code in another claim's scan
  sends this claim back too.
- **Should the office be able to strike out one wrong scan?** Here it can only delete whole claims. A
  count that's too high blocks the vehicle until every claim that cites the scan is deleted, even a
  rival's that it sent back. If it made a claim ready and that was verified, the block is for good.
- **Should a code count if its scan was refused, or its claim deleted?** Here it doesn't, unless it had
  already sent another claim back. So a pending code at cycle 105 that's uploaded after a clear scan at
  110 is rejected, as the spec says, and the claim can be verified with no trace of it.
- **Can the tools' clocks be trusted?** Here they order scans with the same count, but only to refuse
  an after-repair scan. A slow clock can get a good one refused until the count goes up, and a stopped
  or fast one can let an old one through. A code in an older scan still sends a claim back.
- **May a garage claim any vehicle?** Here it may, and its scans are taken at their word. So it can
  learn any vehicle's count and watch for codes on it, as README.md says, or send a rival's claim back
  with a false scan. The office can download that export.
- **Who sets the required number of drive cycles?** Here the office does, with one setting for all
  claims, which is 10 unless it's changed.
- **May two claims name the same code on one vehicle?** Nothing refuses that, so the same three
  exports can get one repair verified twice. The office can list a vehicle's claims before it verifies
  one.
- **Should an office account ever be shut out?** Here nobody else can remove one or reset its password,
  so someone who leaves the office can still verify and delete claims.
- **How much may one garage store?** Its limits below allow several GB of memory, so on a smaller
  machine it can fill that, and every garage's writes are refused. README.md has the sizes.

## Rules that must always hold
1. The office never pays for a fault that came back: a claim is verified only if an after-repair
   scan and every later scan lack every claimed code, over the required number of drive cycles.
2. A code that reappears, even as pending or in another claim's scan, sends the claim back and
   restarts its count at zero. An after-repair scan from before it was seen doesn't clear it.
3. A scan is never misread: an entry that isn't one of the letters and four hexadecimal digits is
   refused with its line number, and so is an export that was cut short.
4. A vehicle's drive-cycle count never goes down from one scan to the next.
5. Only the office verifies or deletes a claim. Only a verified claim has a page, and it never
   changes again.
6. Every accepted export is kept, byte for byte, for as long as a claim that cites it exists.
7. A garage can't read another garage's claims or upload to them, and a scan tool can only upload.
   It learns nothing of another's claims but what README.md lists.
8. A claim's scans are all of its own vehicle, and the first is a before-repair scan that shows every
   claimed code.
9. The status and counts that callers see, and that the page prints, are those that the claim's stored
   scans call for.

## Other rules
- A `drive` scan is refused until there's an after-repair scan. Later scans may be of any stage.
- A second after-repair scan doesn't restart a count that's still running.
- Scans count in the order that they're accepted. `taken` times are compared only between scans with
  the same count: an after-repair scan gets 409 `fault_seen_later` if it lacks a claimed code that a
  later one shows, in any of the vehicle's claims. Equal times are taken in either order.
- An export that was already uploaded to a claim gets 200 there and the same scan's id, and changes
  nothing. Nor does it send that claim back when it's uploaded to another. So two different scans
  have to differ somewhere, as in their `taken` times.
- A refused export isn't kept, and counts for nothing.
- Another claim's scan is added to a claim only if it restarts a count there. Only the office can
  download it or see its hash, which isn't on the page. It doesn't count as uploaded to this claim.
- A code that a claim names twice is claimed once.
- The office can't open claims, upload scans or make keys.
- A new password ends an account's sessions and keys, so that's how the office shuts a garage out. The
  office can sign in as a garage whose password it has set, until the garage changes it.
- An export may have 64 KiB and 200 different codes. A claim may have 50 codes, a description of 2,000
  bytes and 1,000 scans, after which it takes only a scan in which a code reappears.
- A garage may have 10,000 unfinished claims, 20 of them on one vehicle, 100 keys, and a million
  exports that take 1 GiB in all.
