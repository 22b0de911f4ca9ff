# Radio Quiet Equipment Permits

A library, and a small command, that judge whether a device may operate near radio telescopes. It
adds the device's power to that of the equipment already permitted, in every protected band at every
dish. The answer is **permit**, **permit with conditions** or **refuse**, with the worst dish and
band, the shielding that the device would need, and the enclosures and sites that would pass. It can
also show who fills each band, and which permitted device to rehouse to let a refused one in.

## The command

    stet build
    tmp/main example/observatory.json example/pump.json

```text
PERMIT WITH CONDITIONS: pump controller
Worst: dish M002, hydrogen (1400-1427 MHz), 16.81 dB over the limit

Failing as proposed:
  Dish  Band      Device dBm  Total dBm  Limit dBm  Excess dB  Why
  M002  UHF          -158.00    -157.78    -165.00       7.22  over the limit
  M001  hydrogen     -162.23    -161.88    -170.00       8.12  over the limit
  M002  hydrogen     -153.23    -153.19    -170.00      16.81  over the limit

Shielding needed at the proposed site, in all:
  UHF (606-614 MHz): 8.26 dB
  hydrogen (1400-1427 MHz): 19.79 dB

Permitted on any one of these conditions:
  house it in welded box
  move it to east 3000 m, north 2500 m and house it in steel cabinet (site "north borehole")
  move it to east 3000 m, north 2500 m and house it in welded box (site "north borehole")
  move it to east 9000 m, north 0 m (site "farmhouse")
```

A condition that moves the device gives the position, unrounded. The site's name comes last, with a
backslash before each `"` or `\` in it. Go by the position, since the applicant chooses the names.

Add `--json` for the same report as JSON. There each condition has a `site`, its `position` and an
`enclosure`, which are null for what stays as proposed. The exit code is 0 for a permit, 1 for a
refusal, 3 for a permit with conditions, 2 for bad input and 4 if the report couldn't be written.

### Who fills a band
`--audit` takes no application, and judges the permitted equipment alone.

    tmp/main example/busy.json --audit

```text
AUDIT: not every band has room at every dish

UHF (606-614 MHz), worst at dish M001:
  Total -166.39 dBm; limit -165.00 dBm; room -170.63 dBm
  Device               dBm  Of the limit
  gate motor       -170.00        31.63%
  weather station  -171.00        25.12%
  fence charger    -173.00        15.85%

hydrogen (1400-1427 MHz), worst at dish M001:
  Total -168.10 dBm; limit -170.00 dBm; full, with no room
  Device               dBm  Of the limit
  gate motor       -171.00        79.44%
  weather station  -173.00        50.12%
  fence charger    -176.00        25.12%

Full or unknown:
  Dish  Band      Total dBm  Limit dBm  Why
  M001  hydrogen    -168.10    -170.00  permitted equipment leaves no room
```

The room is the power that one more device may put into any dish, after its shielding and its path's
loss. So where another dish is stricter, it can be less than what's left at the worst dish. Then the
dish that sets it is shown too:

```text
A (100-200 MHz), worst at dish D1:
  Total -101.98 dBm; limit -100.00 dBm; room -111.54 dBm, set by dish D2
  Device      dBm  Of the limit
  fence   -102.00        63.10%
  gate    -126.00         0.26%
  At dish D2: total -110.54 dBm; limit -108.00 dBm
  Device      dBm  Of the limit
  fence   -112.00        39.82%
  gate    -116.00        15.85%
```

Five devices are named at most for a dish, and any others are added up. The exit code is 0 if every
band has room at every dish, and otherwise 1. In JSON, each of `bands` has its `worst` pair,
`room_dbm`, `devices`, `others` and `room_set_by`. That's null, or has the other dish's `pair`,
`devices` and `others`. A pair's `outcome` is `within_limit` if it has room, and otherwise
`already_full` or `unknown`.

### Making room
`--make-room` gives the usual report and exit code. To a refusal it adds refits, each of which puts
one permitted device, where it stands, in a listed enclosure in place of its own.

    tmp/main example/busy.json example/pump.json --make-room

```text
REFUSE: pump controller
...
No listed enclosure or site would pass.

Any one of these refits would make room.

Refit gate motor, where it stands:
  in steel cabinet (margin 1.09 dB), which would permit pump controller on any one of these conditions:
    house it in welded box
    move it to east 3000 m, north 2500 m and house it in steel cabinet (site "north borehole")
    move it to east 3000 m, north 2500 m and house it in welded box (site "north borehole")
    move it to east 9000 m, north 0 m (site "farmhouse")
  in welded box (margin 1.23 dB), which would permit pump controller on any one of these conditions:
    house it in welded box
    move it to east 3000 m, north 2500 m and house it in steel cabinet (site "north borehole")
    move it to east 3000 m, north 2500 m and house it in welded box (site "north borehole")
    move it to east 9000 m, north 0 m (site "farmhouse")

No other device has a refit.
The application stays refused until a refit has been made and recorded.
```

The margin is how far under the limit the permitted equipment alone would then be, at its fullest
band and dish. Five devices are given at most, from the largest margin down. No file is changed: to
record a refit, set that device's `enclosure` in `permitted`. In JSON, a refusal gains `make_room`,
with `devices` and `has_more`. If `devices` is empty, no single refit would do.

## The files
Start from those in example/, whose figures are made up. The observatory's file has:

| Field | What it lists |
|-|-|
| `bands` | Each protected band, with the most power in dBm that a dish may receive in all of it |
| `dishes` | Positions in metres, on any flat grid. A sensitive dish may also have a `stricter_db` |
| `loss_tables` | For a range of frequencies, the loss in dB at each distance, nearest first. Include the dish's gain in it |
| `enclosures` | Optional. Each one's shielding in dB, by range of frequencies |
| `permitted` | The devices that are already there. Write `[]` if there are none |

The application has a `device`, and may have `alternative_sites`. A device has a name, a position,
its `emissions`, and perhaps the name of an `enclosure`. Each emission is the total power in dBm that
the bare device radiates in a range of frequencies. Where the instrument saw nothing, enter its noise
floor: a range that's left out is unknown, and not silent. NOTES.md has the finer rules.

### A stricter dish
To protect one dish more than the rest, give it a `stricter_db`, in the file or in a `Dish` record.

```json
{"name": "M002", "position": {"east_m": 1500, "north_m": 0}, "stricter_db": 15}
```

At that dish, the limit in every band is the band's limit less that many dB. It's a number from 0 to
100, is 0 if it's left out, and mustn't take any band's limit below -400 dBm. Judgements, audits and
refits all go by each dish's own limit, and so does each limit, excess, percentage and margin in a
report. A lowered limit is shown to the nearest 0.01 dB. The worst pair has the largest share of its
own limit, so it needn't be the one that receives most power.

## The library
Add it to your Stet program with `stet add THIS_FOLDER karoo/radio_quiet`. radio_quiet.stet lists all
that it offers. `judge` does the work, and reads and writes nothing. Build its arguments as records,
or read them from JSON:

```stet
import karoo/radio_quiet

pub fn where_it_is_worst(observatory_json: Str, application_json: Str) -> Text {
  observatory = radio_quiet.read_observatory(observatory_json)
  application = radio_quiet.read_application(application_json, observatory)
  judgement = radio_quiet.judge(observatory, application)
  "{judgement.verdict}: {judgement.worst.band.mhz} at {judgement.worst.dish.name}"
}
```

If you build the records from other people's data, check them as the readers do, since what's listed
under "Checked at run time" panics. A judgement's powers are in milliwatts. `Report.new` turns it
into names and decibels, for `to_json` or `to_plain_text`.

`make_room` takes the same arguments as `judge`, and gives the judgement and any refits, for
`Report.of_advice`. `audit` takes just the observatory, and its result is for `AuditReport.new`, and
then `to_json` or `audit_to_plain_text`.

The `enclosure` of a condition or a refit is a `Frozen<Enclosure>`, so that they share its ratings.
Read its fields as usual, or all of it as `.value`. `remedy.applied_to(device)` meets a condition.

## How far it's checked
**Proved** of the library, for every call that returns. A *pair* is one band at one dish, and its
*limit* is always the dish's own: the band's, less that dish's `stricter_db`. Powers are worked out
in floating point, and a total may be over its limit by one part in a trillion. The numbers in
brackets are NOTES.md's rules, and src/rules.stet has the arithmetic that the claims go by.

Of the power that reaches a dish:
- A device's power is the sum of its readings that touch the band, less its own enclosure's
  shielding and its own path's loss, once each. Each permitted device counts once. (1, 7)
- An enclosure's shielding in a band is its weakest rating there, or nothing if its ratings leave a
  gap. The loss is the least that any of the band's tables gives, and between two rows a table
  gives the smaller. (7)

Of `judge`:
- A pair passes exactly when every device's power there is known, the permitted ones leave some
  room, and the sum of them all is within the limit. A device gets a plain permit exactly when every
  pair passes. (1)
- No permit, with or without conditions, is given unless the device and every permitted one have
  readings for every hertz of every band. (2)
- Each failing pair is listed once, in order, with its own powers and outcome. No other is. (3)
- The conditions are exactly the listed enclosures and sites, alone or together, with which every
  pair passes. But no enclosure is listed with a site that passes without it. A device is refused
  exactly when it fails as proposed and no condition would do. (1, 4)
- At the proposed site, the shielding given for a band passes at every dish, and 0.01 dB less
  doesn't. An enclosure that counts as exactly that figure in every band gets the device a permit.
  Where no shielding is said to pass, 1000 dB doesn't. (1, 5)
- The pair that's named as the worst is the worst, by the order in NOTES.md, and is the first of any
  that tie. It has its own powers and outcome. (6)

Of `audit`:
- The room that's given is there at every dish: the permitted total is known, and with that much
  more it's within the limit. (9)
- Each band is shown at its worst dish, and is given room exactly when that dish has some. (6)
- A dish that's named as setting the room is shown with its own total and limit in that band.
- Each full or unknown pair is listed once, in order. No other is. (3)

Of `make_room`:
- It refuses, and looks for refits, exactly when `judge` would refuse. (8)
- Every device that has a refit is named, or five of them if there are more, and it says whether
  there are. So it names none only if no single refit would do. (8)
- The devices that are named go from the largest margin down, and equals keep the file's order.
- A named device's refits are exactly the listed enclosures that would let the applicant in, in
  order. Each has the verdict and conditions that `judge` would then give. (1, 8)

Of reports and files:
- A `Report` carries over the verdict, worst pair, failures, missing data, conditions, refits and
  any shielding other than 0 dB. An `AuditReport` carries over the pairs, totals, room and missing
  data. Each name and level is in the right place, and each condition has its own site's position.
- In both records, a limit that has been lowered is rounded to two places, and any other is the
  band's, unchanged.
- Once a file's JSON is decoded, nothing in it is dropped or changed, and each device gets the listed
  enclosure that it names.

**Only tested:**
- That the formulas for decibels and distances are the right ones, and that a report's levels are
  rounded up. The proofs can't see inside `pow`, `log10` or `hypot`.
- That more shielding than the figure is enough too. Bands that overlap can depend on this, since an
  enclosure needs the larger figure where they do. Don't copy their figures into ratings that
  overlap, or the smaller will count.
- That the audit's room is all that there is, to 0.01 dB, that it shows the dish which sets that
  room (9), and its figures for the devices.
- That the rest of `make_room`'s judgement is the same as `judge`'s: whether a permit has conditions,
  which they are, the worst pair, the failures and the shielding.
- A refit's margin. In both reports, which five devices are given, and in the audit, their order.
- That a condition's text gives the position that the `Report` has (4).
- That making a dish stricter never eases a verdict, or changes what fails at another dish.
- Naming the missing data, and which spellings count as one name.
- Decoding the files, accepting every valid one, writing a report as text or JSON, and the exit codes.

The tests write random observatories as JSON, read and judge them, and compare both printed reports
with a separate, plain model. Some have whole numbers, so that ties are common. The rest have
frequencies to the hertz, any fraction of a decibel, and distances within a millimetre of a row.
Both kinds are drawn with and without stricter dishes. Audits and refits are compared with that model
as JSON, and it judges each refit from the start. Their text is tested on examples. Another test
gives the sites misleading names, does just what each condition in the text says, and has the model
judge the result.

**Checked at run time:** each number's range, the order of a loss table's rows, and that there are
bands and dishes. No dish's own limit is below -400 dBm. No two bands, dishes, enclosures, permitted
devices or alternative sites have the same name. The applicant's device doesn't have a permitted
one's name, nor its enclosure a listed one's name with other ratings. In a file, breaking one of
these is an error that says where. In records that you build, it's a panic.

test/library.sh adds the library to another program.

## How long it takes
These are processor times on one machine. The scripts in test/ run each of these sites, and limit the
time for all but time_judging_many_pairs.sh's.

| Script | Site | Answer | Time | Memory |
|-|-|-|-|-|
| time_audit_and_refits.sh | 64 dishes, 4 bands, 150 devices, 3 enclosures, 5 other sites | `--make-room` | 0.1 s | 17 MB |
| time_many_ratings_and_tables.sh | That size, with 32,768 ratings in each enclosure | `--make-room` | 0.3 s | 17 MB |
| | That size, with 32,768 loss tables, alike or not | `--make-room` | 0.3 s | 30 MB |
| time_refit_search.sh | 200 dishes, 40 bands, 500 devices, 5 enclosures, 10 other sites | `--make-room` | 1 to 3 s | 38 MB |
| time_judging_many_pairs.sh | 200 dishes, 200 bands, 500 devices, 20 enclosures, 50 other sites | a judgement | 7 s | 30 MB |
| time_judging_many_bands.sh | One dish and 32,768 bands, each with its own reading, rating and loss table | a judgement | 1 s | 103 MB |

These inputs are still slow, or large:
- **Making room where each refit has a great many conditions.** Every one that's listed is checked at
  every pair. On time_judging_many_pairs.sh's site, 100 refits with 1,020 conditions each took 10 minutes and 200 MB.
  If no refit would do there, it takes 10 to 17 seconds.
- **Long lists that aren't in order of frequency, with many bands.** time_judging_many_bands.sh's site took
  5 minutes with its permitted readings, its ratings and its loss tables shuffled.
- **Making room among tens of thousands of devices,** since the time grows with the square of their
  number. With one dish, one band and 3 enclosures, 4,000 took 0.05 seconds and 40,000 took 5.
- **Many permitted devices in finely rated enclosures,** since each holds its own copy of the
  ratings. 150 devices with 32,768 ratings each took 124 MB, with or without `--make-room`.
