# Radio Quiet Equipment Permits

This library and its small command judge whether a device may operate near radio telescopes. They
add the device's power to that of the equipment already permitted, in every protected band at every
dish. The answer is **permit**, **permit with conditions** or **refuse**.

## Judging an application
Run `stet build`, and give the command an observatory and an application. The figures in example/
are made up.

```console
$ tmp/main example/observatory.json example/pump.json
PERMIT WITH CONDITIONS: pump controller
Worst: dish M002, hydrogen (1400-1427 MHz), 16.81 dB over the limit

Failing as proposed:
  Dish  Band      Device dBm  Total dBm  Limit dBm  Excess dB  Why
  M002  UHF          -158.00    -157.78    -165.00       7.22  over the limit
  M001  hydrogen     -162.23    -161.88    -170.00       8.12  over the limit
  M002  hydrogen     -153.23    -153.19    -170.00      16.81  over the limit

Shielding needed at the proposed site, in all:
  UHF (606-614 MHz): 8.26 dB
  hydrogen (1400-1427 MHz): 19.79 dB

Permitted on any one of these conditions:
  house it in welded box
  move it to east 3000 m, north 2500 m and house it in steel cabinet (site "north borehole")
  move it to east 3000 m, north 2500 m and house it in welded box (site "north borehole")
  move it to east 9000 m, north 0 m (site "farmhouse")
```

Go by a condition's position, since the applicant chooses the sites' names. The command changes no
file, so staff record a permit, with its conditions, or a refit in `permitted` themselves.

The exit code is 0 for a permit, 1 for a refusal and 3 for a permit with conditions. It's 2 for bad
input, and 4 if the report couldn't be written.

### Making room
`--make-room` adds *refits* to a refusal, and leaves the exit code as it is. A refit puts one
permitted device, where it stands, in a listed enclosure in place of its own. Its *margin* is how far
under the limit the permitted equipment would then be, at its fullest band and dish.

```console
$ tmp/main example/busy.json example/pump.json --make-room | grep -A 2 '^Refit'
Refit gate motor, where it stands:
  in steel cabinet (margin 1.09 dB), which would permit pump controller on any one of these conditions:
    house it in welded box
```

### Auditing the site
`--audit` takes no application, and shows who fills each band. The *room* is the power that one more
device may put into any dish. Here D2 is stricter, so it sets the room although D1 is fuller.

```console
$ tmp/main example/stricter.json --audit
AUDIT: every band has room at every dish

A (100-200 MHz), worst at dish D1:
  Total -101.98 dBm; limit -100.00 dBm; room -111.54 dBm, set by dish D2
  Device      dBm  Of the limit
  fence   -102.00        63.10%
  gate    -126.00         0.26%
  At dish D2: total -110.54 dBm; limit -108.00 dBm
  Device      dBm  Of the limit
  fence   -112.00        39.82%
  gate    -116.00        15.85%
```

An audit exits with 0 if every band has room at every dish, and otherwise with 1.

## The files
Start from the JSON files in example/. NOTES.md has the finer rules. An observatory has these lists:

| Field | What it holds |
|-|-|
| `bands` | Each protected band has the most power, in dBm, that a dish may receive in all of it. |
| `dishes` | Each has a position in metres, on any flat grid, and may have a `stricter_db`. |
| `loss_tables` | Each gives the loss in dB for a range of frequencies, by distance, nearest first. Include the dish's gain. |
| `enclosures` | Each gives its shielding in dB, by range of frequencies. This list is optional. |
| `permitted` | These devices are already there. Write `[]` if there are none. |

A dish's `stricter_db` lowers its limit in every band by that many dB. It's from 0 to 100, is 0 if
it's left out, and mustn't take a limit below -400 dBm. Every answer goes by each dish's own limit.

An application has a `device`, and may have `alternative_sites`. A device has a name, a position, its
`emissions`, and perhaps the name of a listed `enclosure`. Each emission is the total power in dBm
that the bare device radiates in a range of frequencies. Where the instrument saw nothing, enter its
noise floor, since a range that's left out is unknown.

Add `--json` to get any report as JSON:
- A condition has a `site`, a `position` and an `enclosure`, which are null for what stays as proposed.
- With `--make-room`, a refusal gains `make_room`, with `devices` and `has_more`. If `devices` is
  empty, no single refit would do.
- Each of an audit's `bands` has its `worst` pair, `room_dbm`, `devices`, `others` and `room_set_by`.
  The last is null, or has the other dish's `pair`, `devices` and `others`. A pair's `outcome` is
  `within_limit`, `already_full` or `unknown`.

## The library
In your Stet program, run `stet add THIS_FOLDER karoo/radio_quiet`. radio_quiet.stet lists all that
it offers. With the two example files beside it, this program prints
`permit_with_conditions: 1400-1427 MHz at M002`.

```stet
import karoo/radio_quiet

const observatory_json: Str = embed "observatory.json"
const pump_json: Str = embed "pump.json"

fn main() {
  observatory = radio_quiet.read_observatory(observatory_json)
  application = radio_quiet.read_application(pump_json, observatory)
  judgement = radio_quiet.judge(observatory, application)
  Console.print("{judgement.verdict}: {judgement.worst.band.mhz} at {judgement.worst.dish.name}")
}
```

`make_room` takes the same arguments as `judge`, and `audit` takes just the observatory. They read
and write nothing, and give powers in milliwatts. `Report.new`, `Report.of_advice` and
`AuditReport.new` turn their results into names and decibels, for `to_json`, `to_plain_text` or
`audit_to_plain_text`.

`remedy.applied_to(device)` meets a condition. The `enclosure` of a condition or a refit is a
`Frozen<Enclosure>`, so read its fields as usual, or all of it as `.value`. You can also build the
arguments as records, but then anything that fails the run-time checks below is a panic.

## What is proved
These hold for every call of the library that returns. A *pair* is one band at one dish. Powers are
floating-point numbers, so a total may be over its limit by one part in a trillion. The numbers in
brackets are NOTES.md's rules, and src/rules.stet has the arithmetic that the proofs go by.

`judge` is proved to keep these rules:
- A device's power at a dish is the sum of its readings that touch the band, less its enclosure's
  weakest rating there and the least loss that the band's tables give. An enclosure that isn't rated
  for all of the band counts for nothing. (7)
- A pair passes exactly when every device's power there is known, the permitted ones leave some room,
  and their sum with the new one is within the limit. A plain permit is given exactly when every pair
  passes. (1)
- No permit of either kind is given unless every device was measured across every band. (2)
- Each failing pair is listed once, in order, and the one that's named as the worst is. (3, 6)
- The conditions are exactly the enclosures and sites that pass, except that no enclosure is listed
  with a site that passes without it. A device that fails is refused exactly when there are none. (1, 4)
- The shielding given for a band is enough at the proposed site, and 0.01 dB less isn't. Where none
  is said to pass, 1000 dB doesn't. (1, 5)

`make_room` is proved to keep these:
- It refuses, and looks for refits, exactly when `judge` would refuse.
- It names every device that has a refit, or five if there are more, and says whether there are. (8)
- Those that it names go from the largest margin down, and equals keep the file's order.
- A named device's refits are exactly the enclosures that would let the applicant in. Each has the
  verdict and conditions that `judge` would then give. (1, 8)

`audit` is proved to keep these:
- The room that it gives is there at every dish. A dish that's said to set it is shown with its own
  total and limit. (9)
- Each band is shown at its worst dish, and is given room exactly when that dish has some. (6)
- Each full or unknown pair is listed once, in order. (3)

It's also proved that nothing is dropped or changed once a file's JSON is decoded. The report records
are proved to carry over the verdict, the pairs, the conditions, the refits, the room, the missing
data and any shielding other than 0 dB.

## What is only tested
- The formulas for decibels and distances are only tested, and so is the rounding of levels.
- Tests show that more shielding than the figure is enough too, and that a stricter dish never eases
  a verdict or changes what fails at another.
- They check a refit's margin, that the five devices named are the best five, and that the rest of
  `make_room`'s judgement is the same as `judge`'s.
- They check that the audit gives all the room that there is, that it shows the dish which sets it
  (9), and which devices it names, with their order and figures.
- They cover naming the missing data, which spellings count as one name, decoding the files, the exit
  codes, and writing text and JSON. That includes the position in a condition's text (4).

Besides examples, the tests compare the answers for random observatories with a separate, plain model
(src/model.tests). The text of audits and refits is mostly tested on examples.

Some rules are **checked at run time**, and a file that breaks one gets an error that says where.
Numbers have to be in range, a loss table's rows in order, and there have to be bands and dishes. No
two items of a list may share a name. The applicant can't have a permitted device's name, nor can its
enclosure have a listed one's name with other ratings.

## How long it takes
These are processor times on one machine. The scripts in test/ run each site, and all but
time_judging_many_pairs.sh limit the time.

| Script | Site | Answer | Time | Memory |
|-|-|-|-|-|
| time_audit_and_refits.sh | 64 dishes, 4 bands, 150 devices, 3 enclosures, 5 other sites | `--make-room` | 0.1 s | 17 MB |
| time_many_ratings_and_tables.sh | That size, with 32,768 ratings in each enclosure | `--make-room` | 0.3 s | 17 MB |
| | That size, with 32,768 loss tables | `--make-room` | 0.3 s | 30 MB |
| time_refit_search.sh | 200 dishes, 40 bands, 500 devices, 5 enclosures, 10 other sites | `--make-room` | 1 to 3 s | 38 MB |
| time_judging_many_pairs.sh | 200 dishes, 200 bands, 500 devices, 20 enclosures, 50 other sites | a judgement | 7 s | 30 MB |
| time_judging_many_bands.sh | One dish and 32,768 bands, each with its own reading, rating and loss table | a judgement | 1 s | 103 MB |

Four kinds of input are still slow, or large:
- Making room is slow if each refit has a great many conditions. On the site with 200 bands, 100
  refits with 1,020 conditions each took 10 minutes and 200 MB. If no refit would do there, it takes
  10 to 17 seconds.
- Long lists are slow if they aren't in order of frequency. The site with 32,768 bands took 5 minutes
  with its readings, ratings and loss tables shuffled.
- The time to make room grows with the square of the number of devices. With one dish, one band and
  3 enclosures, 4,000 took 0.05 seconds and 40,000 took 5.
- Each permitted device holds its own copy of its enclosure's ratings, so 150 devices with 32,768
  ratings each took 124 MB.
