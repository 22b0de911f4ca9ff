# Reviews

## 2027-01-07, at 5db67ba
I found no wrong answer, and one bug of speed.

### What I tried
- 4,000 random sites, each judged with `--make-room` and audited, against a separate model in
  45-digit decimals. They had stricter dishes, ties, gaps, overlapping ranges and loss tables that
  rise and fall. Every field of the JSON and every exit code agreed.
- The edges of `stricter_db` and of -400 dBm, totals exactly at a limit, limits halfway between two
  hundredths, the ends of the ranges, and a gap of one hertz.
- Files that are cut short, empty, doubled, swapped or not UTF-8; repeated, null and unknown fields;
  names with control characters; the report piped back in; and a full or closed output.
- The library from another program, changing `stricter_db` in records.
- The three large test sites, against the build from before `stricter_db`. The output was the same,
  and the times were within a tenth of each other.

### Bugs
**1. `--make-room` takes minutes on a large site, even when missing data rules out every refit.**

The input is 200 dishes, 40 bands, 500 permitted devices, 5 enclosures and 10 other sites, with an
applicant that wasn't measured in the last band. This Python writes it:

```python
import json
mhz = lambda a, b: {"from": a, "to": b}
at = lambda e, n: {"east_m": e, "north_m": n}
device = lambda name, p, top: {"name": name, "position": p, "emissions": [{"mhz": mhz(100, top), "dbm": -80}]}
json.dump({
  "bands": [{"name": f"b{i}", "mhz": mhz(100 + 10 * i, 110 + 10 * i), "limit_dbm": -150} for i in range(40)],
  "dishes": [{"name": f"d{i}", "position": at(i, 0)} for i in range(200)],
  "loss_tables": [{"mhz": mhz(100, 500), "rows": [{"distance_m": 500 * i, "db": 100 + i} for i in range(40)]}],
  "enclosures": [{"name": f"e{i}", "shielding": [{"mhz": mhz(100, 500), "db": 30 + i}]} for i in range(5)],
  "permitted": [device(f"p{i}", at(i, -1000), 500) for i in range(500)]}, open("o.json", "w"))
json.dump({"device": device("pump", at(0, 1000), 490),
  "alternative_sites": [{"name": f"s{i}", "position": at(i, 2000)} for i in range(10)]}, open("a.json", "w"))
```

- **The right answer** is "No single refit of a permitted device would do", in a second or so.
  `tmp/main o.json a.json` takes 0.3 seconds to say that pump isn't measured across b39, and no
  refit of another device can mend that (NOTES.md, rule 2).
- **The program,** with `--make-room`, gave that answer after 112 seconds.
- With test/large.sh's files, less the applicant's last reading, the judgement takes 5 seconds. I
  stopped `--make-room` after 8 minutes, with nothing printed.
- It isn't only missing data. A fully measured site of the first size, where one loud device fills
  the last band, took 103 seconds to name that device.
- The time grows with the square of the number of permitted devices. With one dish, one band and
  3 enclosures, 2,000 devices take 3 seconds and 4,000 take 11.

README.md owns up to the two minutes, and the size that the owner asked for (64 dishes, 4 bands, 150
devices) takes 0.2 seconds. I count it all the same, since an incomplete application is ordinary
input, and the judgement already has the answer.

### For the owner to decide
README.md or NOTES.md names each of these gaps. I tried them, and they could hurt a user.

1. **Two sites can look the same in a condition.** Give an application the sites `ridge`, which
   fails, and `rіdge` with a Cyrillic і, which passes. The report says "move it to rіdge", with no
   position, so staff could approve the site that fails. Should a condition give the position too?
2. **Where bands overlap, an enclosure built to the report's figures is refused.** With band B
   (140-150 MHz) inside A (100-200 MHz), the report asked for 6.00 dB in A and 16.00 dB in B. An
   enclosure with just those two ratings counts as 6 dB in B, and fails. README.md warns of this, but
   the report doesn't. Should it?
3. **The audit's room can belong to a dish that it doesn't name.** Under "worst at dish D1", I got
   "Total -103.00 dBm; limit -100.00 dBm; room -115.46 dBm". The room is safe, but it's the stricter
   D2's, and the devices listed are D1's. So staff who want more room are pointed at the wrong dish.
   This is the open question in NOTES.md.
4. **Long lists that aren't in order of frequency are very slow.** test/channels.sh's site takes 0.6
   seconds, and 77 with its permitted readings, ratings and loss tables shuffled. The answer is the
   same. README.md says only "slower". Does any instrument export its readings in another order?

## 2027-01-07, at df81ff8
A second review of the same code, looking where the first didn't. I found no wrong answer, and two
more bugs in what `--make-room` costs. Unlike the one above, both show at the size that the owner
asked for.

### What I tried
- Following the text reports as staff would, while 30 sites filled up with 3,000 applications. I
  recorded the first condition offered (and 241 refits), then judged and audited again. Each passed.
- Building 2,945 enclosures to the shielding figures. Each passed at the figures and above them, and
  failed at 0.01 dB less.
- Shuffling those sites' lists, and turning and moving the grid. No figure changed. Nor did
  `--make-room` change the judgement.
- Numbers with exponents, thousands of digits or fractions of a hertz; NaN; a byte-order mark; a
  repeated key that's escaped; deep nesting; names of 100,000 characters; and misused options.
- From another program: reading the reports' JSON back in, and applying a refit and a condition.
- Long lists of tables, ratings and readings inside a few wide bands, and 40,000 other sites. Also
  32,768 bands at 64 dishes, which listed all 2 million failing pairs in 22 seconds and 1.4 GB.

### Bugs
Both inputs have 64 dishes, 4 bands, 150 permitted devices, 3 enclosures and 5 other sites. At that
size the owner asked for an answer within two seconds, and README.md gives under half a second for
its test site. Nothing is missing, and every list is in order of frequency. This Python writes the
files, given the number of loss tables and the number of ratings in each enclosure:

```python
import json, sys
tables, ratings = map(int, sys.argv[1:])
edge = lambda i, n: round(856 + 819.2 * i / n, 6)
sweep = lambda n, **k: [{"mhz": {"from": edge(i, n), "to": edge(i + 1, n)}, **k} for i in range(n)]
at = lambda name, e, n, **k: {"name": name, "position": {"east_m": e, "north_m": n}, **k}
json.dump({
  "bands": [{"name": f"b{i}", **b} for i, b in enumerate(sweep(4, limit_dbm=-150))],
  "dishes": [at(f"d{i}", i, 0) for i in range(64)],
  "loss_tables": sweep(tables, rows=[{"distance_m": 500 * i, "db": 100 + i} for i in range(10)]),
  "enclosures": [{"name": f"e{i}", "shielding": sweep(ratings, db=30 + 10 * i)} for i in range(3)],
  "permitted": [at(f"p{i}", i, -1000, emissions=sweep(1, dbm=-69.75)) for i in range(150)]}, open("o.json", "w"))
json.dump({"device": at("pump", 0, 1000, emissions=sweep(1, dbm=-50)),
  "alternative_sites": [at(f"s{i}", i, 2000) for i in range(5)]}, open("a.json", "w"))
```

Then run `tmp/main o.json a.json --make-room`. With `1 1`, that takes 0.2 seconds and under 15 MB.
Every run below printed that same report, byte for byte.

**1. With a loss table for each channel, `--make-room` takes two minutes.**
- **The input** is `32768 1`, as many tables as README.md's test/channels.sh has.
- **The right answer** is that report, in seconds. The judgement alone takes 2.1, and the audit 1.9.
- **The program** took 114 seconds. With 4,096 tables it took 12, and with 820, which is one for each
  MHz, it took 2.4.
- A plain judgement suffers too on a larger site. With 32,768 tables, 4 bands, 200 dishes, 500
  devices, 20 enclosures and 50 sites, it took 67 seconds.

**2. With finely rated enclosures, `--make-room` takes gigabytes of memory.**
- **The input** is `1 32768`, a file of 5 MB. An enclosure's measured sweep would look like this.
- **The right answer** is that report, which is 35 KB, within two seconds and in memory that an office
  computer has. The judgement alone takes under 0.1 seconds and 15 MB.
- **The program** took 6.6 GB and 6 seconds. With 10,000 ratings it took 2 GB, and with 1,600 it took
  330 MB. It did finish, as there was memory to spare. I didn't run it out of memory.

### For the owner to decide
1. **A site's name can read as a condition.** An application had the sites `ridge`, 10 m from a dish,
   and `ridge and house it in box`, 9 km away. The text's only condition was "move it to ridge and
   house it in box". Staff who did just that would leave the dish 25 dB over its limit. The JSON is
   clear, and it takes a name that's chosen to mislead, but the applicant chooses the names.
   Likewise, `ridge` and `ridge` followed by U+2800, the blank Braille cell, count as two names.
   Giving the position in a condition, as the first review asks, would answer both.
2. **A refit can name the enclosure that a device seems to be in already.** NOTES.md lets a permitted
   device, as a record, have an enclosure with a listed one's name and other ratings. In
   example/busy.json, I put gate motor in a "welded box" with no ratings, and was told to refit it
   "in welded box". Staff could take that refit as made. Should this be refused, as it is for an
   applicant?
