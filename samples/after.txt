REPAIR-SCAN 1
vin 1HGCM82633A004352
stage after
taken 2027-01-07T11:05:00Z
cycles 413
end
