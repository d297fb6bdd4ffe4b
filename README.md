# Repair Scan Verification

An HTTP service for a warranty office. A garage opens a claim for some trouble codes, and uploads
diagnostic scans from before the repair, after it, and after the car has been driven. Once every code
has stayed cleared for the required drive cycles, the office verifies the claim, and the garage gets
a page to print. NOTES.md has the open questions and the finer rules.

## Running it

    stet build
    OFFICE_NAME=office OFFICE_PASSWORD='a long secret' tmp/main

| Setting | Meaning | Default |
|-|-|-|
| `OFFICE_NAME`, `OFFICE_PASSWORD` | Adds an office account. Start once with another name to add another | none |
| `REQUIRED_CYCLES` | The drive cycles that new claims need, from 1 to 1,000 | 10 |
| `HOST`, `PORT` | Where it listens | 127.0.0.1, 8080 |
| `DATA` | The folder for its data and the exports | data |

This takes one claim from start to finish:

```sh
url=http://127.0.0.1:8080
field() { python3 -c "import json, sys; print(json.load(sys.stdin)['$1'])"; }

office=$(curl -s $url/login --json '{"name":"office","password":"a long secret"}' | field token)
ann='{"name":"anns-autos","password":"another secret"}'
curl -s $url/garages --oauth2-bearer $office --json "$ann"
garage=$(curl -s $url/login --json "$ann" | field token)
key=$(curl -s $url/keys --oauth2-bearer $garage \
  --json '{"label":"Bay 1","password":"another secret"}' | field key)

claim=$(curl -s $url/claims --oauth2-bearer $garage \
  --json '{"vin":"1HGCM82633A004352","codes":["P0301"],"description":"New coil"}' | field id)
for scan in before after drive; do
  curl -s $url/claims/$claim/scans --oauth2-bearer $key --data-binary @samples/$scan.txt
done

curl -s -X POST $url/claims/$claim/verification --oauth2-bearer $office
curl -s $url/claims/$claim/verification --oauth2-bearer $garage -o tmp/verification.html
```

## The export format

    REPAIR-SCAN 1
    vin 1HGCM82633A004352
    stage before
    taken 2027-01-07T09:30:00Z
    cycles 412
    code P0301 stored
    code U0100 pending
    end

The first five lines come in that order. `stage` is `before`, `after` or `drive`, and `cycles` is the
vehicle's drive-cycle count. Each `code` line has a capital P, C, B or U and four hexadecimal digits in
either case, and then `stored`, `pending` or `permanent`. The last line is `end`. Blank lines and lines
that start with `#` are skipped. Anything else refuses the whole export, with a 400 such as
`{"error":"bad_export","message":"line 7: …","line":7}`.

## Routes
Callers send a session's token, or a scan tool's key, as a bearer token. A garage sees only its own
claims. An error has a code in `error` and a sentence in `message`.

| Route | Who | What |
|-|-|-|
| `POST /login`, `POST /logout` | Office, garage | Logging in takes `name` and `password` |
| `PUT /password` | Office, garage | Takes `password` and `new_password` |
| `POST /garages`, `GET /garages` | Office | Adds a garage by `name` and `password`, or lists them |
| `PUT /garages/:id/password` | Office | Sets a garage's `password` |
| `POST /keys`, `GET /keys`, `DELETE /keys/:id` | Garage | Its scan tools' keys. A new one takes `label` and `password` |
| `POST /claims` | Garage | Takes `vin`, `codes` and `description` |
| `GET /claims`, `GET /claims/:id` | Office, garage | The status, and each code's count. Filter the list by `vin` and `status` |
| `POST /claims/:id/scans` | Garage, scan tool | The body is an export. A scan that the claim can't take gets 409 |
| `GET /claims/:id/scans` | Office, garage | What each scan found |
| `GET /claims/:id/scans/:scan_id` | Office, garage | The export, as it was sent |
| `POST /claims/:id/verification` | Office | Verifies a claim that's `ready` |
| `GET /claims/:id/verification` | Office, garage | The printable page |
| `DELETE /claims/:id` | Office | Deletes a claim that isn't verified, with its exports |
| `GET /healthz` | Anyone | Whether the server is ready |

Lists of claims and scans come oldest first, in pages of at most `limit` (50, up to 200). Pass a
page's `next` as `from` to get the one after it.

A claim's status goes from `awaiting_before` to `awaiting_after`, `counting`, `ready` and `verified`.
A claimed code in a scan after the repair makes it `sent_back`, until a new after-repair scan lacks
that code.

## What's proved, and what isn't
**Proved**
- No route verifies a claim unless its scans include an after-repair scan that lacks every claimed
  code, as does every later one, over at least the required cycles. Reading a claim's scans from the
  store, in order, is only tested.
- Scans like that, whose counts never go down, make a claim ready. After a repair, a claimed code in
  the latest scan sends it back, and that code's count is zero until the next after-repair scan.
  Saving that answer with the claim is only tested, and so are the exact counts.
- Only the office verifies a claim. A verified claim is never changed or deleted, and takes no scan.
- A claim's terms never change, and none of its scans is changed or removed while it exists.
- A text is read as a trouble code exactly when it's one of the letters and four hexadecimal digits.
  Reading an export's entries passes over none of them, whatever its state. Finding the entries among
  the lines, and the line numbers, are only tested.

**Checked on every change**
- A vehicle's drive-cycle count never goes down. Looking up its last count is only tested.

**Only tested**
- Garages can't read or upload to each other's claims, and a key can only upload.
- A code in another claim's scan sends a claim back.
- Exports come back byte for byte, through crashes, disk faults and retries.
- Only a verified claim has a page, and what's on it.
