# Survey plan lodgement uploads

An HTTP service for a land registry's intake. A surveyor uploads a subdivision plan with its lot
schedule, is told of every disagreement by lot, and resubmits just the lots that need correcting.
Examiners download the merged schedule and fetch any original upload. SPEC.md has the brief, and
NOTES.md the rules and the open questions.

## Running it

    stet build
    REGISTRAR_NAME=registrar REGISTRAR_PASSWORD='choose a password' tmp/main

It listens on `HOST` and `PORT` (127.0.0.1:8080), and keeps its data in the folder `DATA` (data).
`SURVEYOR_QUOTA_MIB` (100) limits each surveyor's files. Anyone who joins is a surveyor, and the
registrar appoints the examiners.

Join, and lodge a bundle whose schedule has a slip in Lot 2's area:

    URL=http://127.0.0.1:8080
    field() { sed -E "s/.*\"$1\":\"([^\"]*)\".*/\1/"; }
    enter() { curl -s $URL/$1 --json "{\"name\":\"$2\",\"password\":\"$3\"}" | field token; }
    ANN="Authorization: Bearer $(enter join ann 'a long password')"

    printf 'LOT | Lot 1 | 45000 | M1 M2 M5 M6\nLOT | Lot 2 | 55000 | M2 M3 M4 M5\n' > plan.txt
    printf 'label,area_dm2,owner\nlot 1,45000,Iris Tan\nLOT  2,50500,Jon Reyes\n' > lots.csv
    curl -s $URL/lodgements -H "$ANN" -F parcel='CT 12/345' -F parent_area_dm2=100000 \
      -F plan=@plan.txt -F schedule=@lots.csv | tee receipt.json
    ID=$(field id < receipt.json)

The receipt's `status` is `needs_correction`, and its `disagreements` say why. Correct that one lot,
and it's `accepted`:

    printf 'label,area_dm2,owner\nLot 2,55000,Jon Reyes\n' > fix.csv
    curl -s $URL/lodgements/$ID/uploads -H "$ANN" -F schedule=@fix.csv

Appoint an examiner, who downloads the merged schedule and the first upload's:

    EVE="Authorization: Bearer $(enter join eve 'another password')"
    curl -s -X PUT $URL/examiners/eve -H "Authorization: Bearer $(enter login registrar 'choose a password')"
    curl -s $URL/lodgements/$ID/schedule.csv -H "$EVE"
    curl -s $URL/lodgements/$ID/uploads/1/schedule -H "$EVE"

## The files

Both are UTF-8, and areas are whole square decimetres, in digits alone.

- **The plan** has a line `LOT | label | area | boundary marks` for each lot. Blank lines, and lines
  that begin with `#`, are skipped. Lines end with LF or CR LF.
- **The schedule** is comma-separated, with the headings `label`, `area_dm2` and `owner` in any
  order. Other columns are ignored.

A form may have 8 MiB, a lodgement 5,000 lots, a label 100 bytes and an owner 1,000.

## Routes

| Route | What it does |
|-|-|
| `POST /join`, `/login`, `/logout` | Accounts. The first two take a `name` and a `password`, and give a bearer `token` |
| `PUT`, `DELETE /examiners/:name` | The registrar appoints or dismisses an examiner |
| `POST /lodgements` | Lodges the fields `parcel` and `parent_area_dm2`, and the files `plan` and `schedule` |
| `POST /lodgements/:id/uploads` | Resubmits any of `plan`, `schedule`, and a field `withdraw` for each label to remove |
| `GET /lodgements` | A surveyor's own lodgements, or all of them for an examiner, newest first |
| `GET /lodgements/:id` | Its status, disagreements and lots, with the upload that supplied each |
| `GET /lodgements/:id/schedule.csv` | The merged schedule, or 409 while the lodgement needs correction |
| `GET /lodgements/:id/uploads` | Its uploads, oldest first |
| `GET /lodgements/:id/uploads/:number/plan`, `…/schedule` | An original file |
| `GET /lodgements/:id/history?lot=LABEL` | Each upload that named this lot, and what it said |
| `GET /healthz` | Whether the server is up |

A list comes in pages of up to 50 (`?limit=`), so pass its `next` as `?from=`. An upload that can't
be read or merged gets 422 with its `problems`, and nothing is saved. Send an `Idempotency-Key`
header with an upload to make it safe to retry.

A disagreement's `kind` is `not_on_plan`, `not_scheduled`, `repeated_on_plan`,
`repeated_on_schedule` or `areas_differ`. It's `plan_total` or `schedule_total`, with no lot, if that
document doesn't add up to the parent parcel.

## What's proved, and what's tested

**Proved,** for the lots as they were read from the files, and trusting the library's store and
sign-in:

- A lodgement is accepted exactly when each label is once on the plan and once on the schedule, with
  the same area, and the areas add up to the parent parcel's.
- The check finds every missing label, repeated label and differing area, and none that isn't there.
- There's a merged schedule only for an accepted lodgement. It has each lot once, with its stored
  area, owner and uploads, and it adds up to the parent parcel.
- A merge gives each lot that it names just what was sent, credited to that upload, or removes it if
  it was withdrawn. Every other lot keeps its values and their source.
- No route alters or removes an upload's record, removes a lodgement, or changes another surveyor's.
- A stored lodgement or upload is opened only for its surveyor or an examiner.

**Checked at run time,** before each change is saved: a lodgement differs only in the lots that the
upload saved with it names.

**Only tested:** reading the form and the files, normalizing a label's case and spacing, which
uploads are refused, writing the JSON and the CSV, a lot's history, who may appoint examiners, the
limits, retries, simultaneous uploads, and that originals come back byte for byte after a crash, a
power loss or a full disk.
