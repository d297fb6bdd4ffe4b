# Notes

## Open questions
- **Can a claim that was sent back still be verified?** The spec wants every scan after the repair
  to be clear, and also says that a code's count restarts. Here it can, but only from a new
  after-repair scan. The code's count stays at zero until then, however many clear scans follow.
- **Does a code count if it reappears after the required cycles?** Here it does, until the office
  has verified the claim. After that the claim is final, and takes no more scans.
- **Is "each scan of a vehicle" wider than one claim?** Here it covers every claim and garage. So a
  count can't be below any that the vehicle has reported, and a claimed code in another claim's scan
  sends this claim back too. A wrong count that's too high blocks the vehicle until the office
  deletes the claims that cite that scan.
- **Who sets the required number of drive cycles?** Here the office does, with one setting for all
  claims, which is 10 unless it's changed.
- **May two claims name the same code on one vehicle?** Nothing refuses that. The office can list a
  vehicle's claims before it verifies one.

## Rules that must always hold
1. The office never pays for a fault that came back: a claim is verified only if an after-repair
   scan and every later scan lack every claimed code, over the required number of drive cycles.
2. A code that reappears, even as pending, sends the claim back and restarts its count at zero.
3. A scan is never misread: an entry that isn't one of the letters and four hexadecimal digits is
   refused with its line number, and so is an export that was cut short.
4. A vehicle's drive-cycle count never goes down from one scan to the next.
5. Only the office verifies a claim, only a verified claim has a page, and it never changes again.
6. Every accepted export is kept, byte for byte, for as long as a claim that cites it exists.
7. A garage can't read another garage's claims or upload to them, and a scan tool can only upload.
