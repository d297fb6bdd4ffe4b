REPAIR-SCAN 1
vin 1HGCM82633A004352
stage before
taken 2027-01-07T09:30:00Z
cycles 412
code P0301 stored
code U0100 pending
end
