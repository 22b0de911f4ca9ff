# Radio Quiet Equipment Permits

A library, and a small command, that judge whether a device may operate near radio telescopes. It
adds the device's power to that of the equipment already permitted, in every protected band at every
dish. The answer is **permit**, **permit with conditions** or **refuse**, with the worst dish and
band, the shielding that the device would need, and the enclosures and sites that would pass.

## The command

    stet build
    tmp/main example/observatory.json example/pump.json

```text
PERMIT WITH CONDITIONS: pump controller
Worst: dish M002, hydrogen (1400-1427 MHz), 16.81 dB over the limit

Failing as proposed:
  Dish  Band      Device dBm  Total dBm  Limit dBm  Excess dB  Why
  M002  UHF          -158.00    -157.78    -165.00       7.22  over the limit
  M001  hydrogen     -162.23    -161.88    -170.00       8.12  over the limit
  M002  hydrogen     -153.23    -153.19    -170.00      16.81  over the limit

Shielding needed at the proposed site, in all:
  UHF (606-614 MHz): 8.26 dB
  hydrogen (1400-1427 MHz): 19.79 dB

Permitted on any one of these conditions:
  house it in welded box
  move it to north borehole and house it in steel cabinet
  move it to north borehole and house it in welded box
  move it to farmhouse
```

Add `--json` for the same report as JSON. The exit code is 0 for a permit, 1 for a refusal, 3 for a
permit with conditions, 2 for bad input and 4 if the report couldn't be written.

## The files
Start from the two in example/, whose figures are made up. The observatory's file has:

| Field | What it lists |
|-|-|
| `bands` | Each protected band, with the most power in dBm that a dish may receive in all of it |
| `dishes` | Positions in metres, on any flat grid |
| `loss_tables` | For a range of frequencies, the loss in dB at each distance, nearest first. Include the dish's gain in it |
| `enclosures` | Optional. Each one's shielding in dB, by range of frequencies |
| `permitted` | The devices that are already there. Write `[]` if there are none |

The application has a `device`, and may have `alternative_sites`. A device has a name, a position,
its `emissions`, and perhaps the name of an `enclosure`. Each emission is the total power in dBm that
the bare device radiates in a range of frequencies. Where the instrument saw nothing, enter its noise
floor: a range that's left out is unknown, and not silent. NOTES.md has the finer rules.

## The library
Add it to your Stet program with `stet add THIS_FOLDER karoo/radio_quiet`. radio_quiet.stet lists all
that it offers. `judge` does the work, and reads and writes nothing. Build its arguments as records,
or read them from JSON:

```stet
import karoo/radio_quiet

pub fn where_it_is_worst(observatory_json: Str, application_json: Str) -> Text {
  observatory = radio_quiet.read_observatory(observatory_json)
  application = radio_quiet.read_application(application_json, observatory)
  judgement = radio_quiet.judge(observatory, application)
  "{judgement.verdict}: {judgement.worst.band.mhz} at {judgement.worst.dish.name}"
}
```

If you build the records from other people's data, check them as the readers do, since what's listed
under "Checked at run time" panics. A judgement's powers are in milliwatts. `Report.new` turns it
into names and decibels, for `to_json` or `to_plain_text`.

## How far it's checked
**Proved** of the library, for every call that returns. The claims work out each power for
themselves, in src/rules.stet, and the numbers in brackets are NOTES.md's rules.
- What a device puts into a dish is the sum of its readings that touch the band, less its own
  enclosure's shielding and its own path's loss, once each. Each permitted device counts once. (1, 7)
- An enclosure's shielding in a band is its weakest rating there, or nothing if its ratings leave a
  gap. The loss is the least that any of the band's tables gives, and between two rows a table
  gives the smaller. (7)
- A device gets a plain permit exactly when, in every band at every dish, every device's power is
  known, the permitted ones leave some room, and the sum of them all is within the limit. That's
  the sum as floating point rounds it, and it may be over by one part in a trillion. (1)
- No permit, with or without conditions, is given unless the device and every permitted one have
  readings for every hertz of every band. (2)
- The failures are exactly the pairs of band and dish that fail, each once and in order, and each
  has the powers and the outcome of its own band and dish. (3)
- The conditions are exactly the listed enclosures, sites and pairings of the two that pass in every
  band at every dish, except that no enclosure is listed with a site that passes without it. A
  device is refused exactly when it fails and there are none. (4)
- The shielding given for a band passes at every dish, and 0.01 dB less doesn't. Where it says that
  none would pass, 1000 dB doesn't. An enclosure gets a permit if its shielding in every band, as
  worked out above, is exactly that band's figure. (5)
- The worst pair is one of the observatory's, with its own powers and outcome. No pair is worse, by
  the order in NOTES.md, and no earlier one is as bad. Shares within one part in a trillion are
  equal. (6)
- A `Report` has its judgement's verdict, worst pair, failures, missing data, conditions and
  shielding other than 0 dB, with each name and level in the right place.
- Once a file's JSON is decoded, nothing in it is dropped or changed, and each device gets the listed
  enclosure that it names.

**Only tested:**
- That the formulas for decibels and distances are the right ones, and that a report's levels are
  rounded up. The proofs can't see inside `pow`, `log10` or `hypot`.
- That more shielding than the figure is enough too. Bands that overlap can depend on this, since an
  enclosure needs the larger figure where they do. Don't copy their figures into ratings that
  overlap, or the smaller will count.
- Naming the missing data, and which spellings count as one name.
- Decoding the files, accepting every valid one, writing a report as text or JSON, and the exit codes.

The tests write random observatories as JSON, read and judge them, and compare both printed reports
with a separate, plain model. Some have whole numbers, so that ties are common. The rest have
frequencies to the hertz, any fraction of a decibel, and distances within a millimetre of a row.

**Checked at run time:** each number's range, the order of a loss table's rows, and that there are
bands and dishes. No two bands, dishes, enclosures, permitted devices or alternative sites have the
same name. The applicant's device doesn't have a permitted one's name, nor its enclosure a listed
one's name with other ratings. In a file, breaking one of these is an error that says where. In
records that you build, it's a panic.

test/large.sh judges 200 dishes, 200 bands and 500 permitted devices, with over a thousand pairings
of site and enclosure. That takes about 7 seconds and 25 MB. test/channels.sh judges 32,768 bands
at one dish, with a reading, a rating and a loss table for each, in about a second. Lists that long
are slower if they're shuffled. test/library.sh adds the library to another program.
