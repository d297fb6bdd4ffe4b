REPAIR-SCAN 1
vin 1HGCM82633A004352
stage drive
taken 2027-01-14T16:20:00Z
cycles 425
code U0100 pending
end
