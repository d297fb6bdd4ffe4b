# Repair Scan Verification

An HTTP service for a warranty office, which checks from diagnostic scans that a repair has lasted.
