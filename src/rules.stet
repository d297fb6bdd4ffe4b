// The rules that every change to the stored data has to pass.
part of state

// A change needs memory for each scan that it removes, and a full service has little to spare.
pub const max_removed_scans = 20

pub State is saved_state.Stored {
  keeps_members = true
  keeps_files = true

  // This runs after every change, whichever route made it. If a rule is broken, nothing is saved.
  fn rules(before: State, after: State, edit tx: Tx) {
    State { claims, scans, deletions: _ } = after

    // --- Rules on claims ---

    terms_are_fixed = claims.all_changes(before.claims, (_, was, now) => match (was, now) {
      (some(earlier), some(later)) => earlier.terms == later.terms
      (none, some(opened)) => opened.terms.garage_id == tx.user_id
      (_, none) => true
    })

    kept_terms_are_fixed =
      tx.keeps_rule("a garage opens its own claims, and their terms never change", terms_are_fixed)
    proved require kept_terms_are_fixed

    verified_is_final = claims.all_old_rows(before.claims, repair => repair.verification is none)
    kept_verified_is_final = tx.keeps_rule("a verified claim never changes", verified_is_final)
    proved require kept_verified_is_final

    verified_by_office = claims.all_changes(before.claims, (_, _, now) => {
      now?.verification is none or access.is_office(tx.role)
    })

    kept_verified_by_office = tx.keeps_rule("only the office verifies a claim", verified_by_office)
    proved require kept_verified_by_office

    deleted_by_office =
      claims.all_changes(before.claims, (_, _, now) => now is not none or access.is_office(tx.role))

    kept_deleted_by_office = tx.keeps_rule("only the office deletes a claim", deleted_by_office)
    proved require kept_deleted_by_office

    // Each of these decisions takes the other's place, so a claim never has both.
    decided_by_office = claims.all_changes(before.claims, (_, was, now) => {
      some(Claim { turned_down, reopened, .. }) = now else return true
      if turned_down == was?.turned_down and reopened == was?.reopened { return true }
      access.is_office(tx.role)
        and if was?.turned_down is none {
          turned_down is not none and reopened is none
        } else {
          turned_down is none and reopened is not none
        }
    })

    kept_decided_by_office =
      tx.keeps_rule("only the office turns a claim down or reopens it, by turns", decided_by_office)
    proved require kept_decided_by_office

    turned_down_is_unpaid = claims.all_changes(before.claims, (_, was, now) => {
      now?.verification is none or (was?.turned_down is none and now?.turned_down is none)
    })

    kept_turned_down_is_unpaid =
      tx.keeps_rule("a turned-down claim is never verified", turned_down_is_unpaid)
    proved require kept_turned_down_is_unpaid

    // The rules on scans keep a change that verifies a claim from touching its own.
    verified_on_evidence = claims.all_changes(before.claims, (id, _, now) => {
      now is not some(repair) or repair.verification is none or before.supports(id, repair.terms)
    })

    kept_verified_on_evidence =
      tx.keeps_rule("a claim is verified only if its scans support it", verified_on_evidence)
    proved require kept_verified_on_evidence

    // --- Rules on scans ---

    scans_have_claims = scans.all_changes(before.scans, ((claim_id, _), was, now) => {
      was is not none
        or (claims.get(claim_id) is some(repair)
          and repair.verification is none
          and (repair.turned_down is none or now?.is_borrowed == true))
    })

    kept_scans_have_claims = tx.keeps_rule(
      "a verified claim takes no scan, and a turned-down one only borrows",
      scans_have_claims,
    )
    proved require kept_scans_have_claims

    uploaded_by_owner = scans.all_changes(before.scans, ((claim_id, _), was, now) => {
      was is not none
        or now is not some(scan)
        or scan.is_borrowed
        or claims.get(claim_id)?.terms.garage_id == tx.user_id
    })

    kept_uploaded_by_owner = tx.keeps_rule("only a claim's garage uploads to it", uploaded_by_owner)
    proved require kept_uploaded_by_owner

    // Otherwise one garage's scan could count as another's repair, or show it other faults.
    borrows_little = scans.all_changes(before.scans, ((claim_id, _), was, now) => {
      if was is not none or now is not some(scan) or not scan.is_borrowed { return true }
      repair = claims.get(claim_id) else return false
      scan.report.stage is :drive and scan.report.codes.all(code => repair.terms.codes.has(code))
    })

    kept_borrows_little =
      tx.keeps_rule("a borrowed scan is a drive scan with only its claim's codes", borrows_little)
    proved require kept_borrows_little

    vins_match = scans.all_changes(before.scans, ((claim_id, _), was, now) => {
      was is not none or now?.report.vin == claims.get(claim_id)?.terms.vin
    })

    kept_vins_match = tx.keeps_rule("a scan has its claim's VIN", vins_match)
    proved require kept_vins_match

    scans_are_kept = scans.all_changes(before.scans, ((claim_id, _), was, now) => match (was, now) {
      (some(earlier), some(later)) => earlier.struck is none
        and earlier == Scan { ..later, struck: none }
      (some(_), none) => not claims.has(claim_id)
      (none, _) => true
    })

    kept_scans_are_kept = tx.keeps_rule(
      "a scan is kept as it came, but for one strike, while its claim exists",
      scans_are_kept,
    )
    proved require kept_scans_are_kept

    struck_by_office = scans.all_changes(before.scans, ((claim_id, _), _, now) => {
      now?.struck is none
        or (access.is_office(tx.role)
          and claims.get(claim_id) is some(repair)
          and repair.verification is none)
    })

    kept_struck_by_office = tx.keeps_rule(
      "only the office strikes a scan, and never a verified claim's",
      struck_by_office,
    )
    proved require kept_struck_by_office

    removes_few = before.scans.size() - scans.size() <= max_removed_scans
    kept_removes_few = tx.keeps_rule("a change is small enough for a full service", removes_few)
    proved require kept_removes_few

    // A copy that's borrowed late takes its upload's place in the order.
    cycles_in_order = scans.all_changes(before.scans, ((_, scan_id), was, now) => {
      if was is not none { return true }
      scan = now else return true
      Report { vin, cycles, .. } = scan.report
      (scan.is_borrowed
          and before.copies(vin, scan_id).any(((_, other)) => other.report.cycles == cycles))
        or cycles >= (before.last_cycles(vin) else 0)
    })

    kept_cycles_in_order =
      tx.keeps_rule("a vehicle's drive-cycle count never goes down", cycles_in_order)
    proved require kept_cycles_in_order

    // --- Rules that are proved and never run ---

    // These would do a route's work a second time. history.stet defines them, in this order.
    if not tx.skips_proof {
      proved require if before.is_valid() { after.is_valid() }
      proved require after.clears_no_later_fault(before)
      proved require after.heeds_new_uploads(before)
      proved require after.borrows_truly(before)
        or (not access.is_office(tx.role) and after.borrows_one_export(before))
      proved require after.strikes_every_copy(before)
      proved require after.strike_hides_no_fault(before)
      proved require after.reopening_misses_no_fault(before)
      proved require after.reopens_alone(before)
      proved require if before.is_valid() { after.pays_once(before) }
      proved require after.pays_for_no_jump(before)
      proved require after.pays_no_contested_claim(before)
    }
  }
}
