# Reviews

## 2027-01-07, at 5db67ba
I found no wrong answer, and one bug of speed.

### What I tried
- 4,000 random sites, each judged with `--make-room` and audited, against a separate model in
  45-digit decimals. They had stricter dishes, ties, gaps, overlapping ranges and loss tables that
  rise and fall. Every field of the JSON and every exit code agreed.
- The edges of `stricter_db` and of -400 dBm, totals exactly at a limit, limits halfway between two
  hundredths, the ends of the ranges, and a gap of one hertz.
- Files that are cut short, empty, doubled, swapped or not UTF-8; repeated, null and unknown fields;
  names with control characters; the report piped back in; and a full or closed output.
- The library from another program, changing `stricter_db` in records.
- The three large test sites, against the build from before `stricter_db`. The output was the same,
  and the times were within a tenth of each other.

### Bugs
**1. `--make-room` takes minutes on a large site, even when missing data rules out every refit.**

The input is 200 dishes, 40 bands, 500 permitted devices, 5 enclosures and 10 other sites, with an
applicant that wasn't measured in the last band. This Python writes it:

```python
import json
mhz = lambda a, b: {"from": a, "to": b}
at = lambda e, n: {"east_m": e, "north_m": n}
device = lambda name, p, top: {"name": name, "position": p, "emissions": [{"mhz": mhz(100, top), "dbm": -80}]}
json.dump({
  "bands": [{"name": f"b{i}", "mhz": mhz(100 + 10 * i, 110 + 10 * i), "limit_dbm": -150} for i in range(40)],
  "dishes": [{"name": f"d{i}", "position": at(i, 0)} for i in range(200)],
  "loss_tables": [{"mhz": mhz(100, 500), "rows": [{"distance_m": 500 * i, "db": 100 + i} for i in range(40)]}],
  "enclosures": [{"name": f"e{i}", "shielding": [{"mhz": mhz(100, 500), "db": 30 + i}]} for i in range(5)],
  "permitted": [device(f"p{i}", at(i, -1000), 500) for i in range(500)]}, open("o.json", "w"))
json.dump({"device": device("pump", at(0, 1000), 490),
  "alternative_sites": [{"name": f"s{i}", "position": at(i, 2000)} for i in range(10)]}, open("a.json", "w"))
```

- **The right answer** is "No single refit of a permitted device would do", in a second or so.
  `tmp/main o.json a.json` takes 0.3 seconds to say that pump isn't measured across b39, and no
  refit of another device can mend that (NOTES.md, rule 2).
- **The program,** with `--make-room`, gave that answer after 112 seconds.
- With test/large.sh's files, less the applicant's last reading, the judgement takes 5 seconds. I
  stopped `--make-room` after 8 minutes, with nothing printed.
- It isn't only missing data. A fully measured site of the first size, where one loud device fills
  the last band, took 103 seconds to name that device.
- The time grows with the square of the number of permitted devices. With one dish, one band and
  3 enclosures, 2,000 devices take 3 seconds and 4,000 take 11.

README.md owns up to the two minutes, and the size that the owner asked for (64 dishes, 4 bands, 150
devices) takes 0.2 seconds. I count it all the same, since an incomplete application is ordinary
input, and the judgement already has the answer.

### For the owner to decide
README.md or NOTES.md names each of these gaps. I tried them, and they could hurt a user.

1. **Two sites can look the same in a condition.** Give an application the sites `ridge`, which
   fails, and `rіdge` with a Cyrillic і, which passes. The report says "move it to rіdge", with no
   position, so staff could approve the site that fails. Should a condition give the position too?
2. **Where bands overlap, an enclosure built to the report's figures is refused.** With band B
   (140-150 MHz) inside A (100-200 MHz), the report asked for 6.00 dB in A and 16.00 dB in B. An
   enclosure with just those two ratings counts as 6 dB in B, and fails. README.md warns of this, but
   the report doesn't. Should it?
3. **The audit's room can belong to a dish that it doesn't name.** Under "worst at dish D1", I got
   "Total -103.00 dBm; limit -100.00 dBm; room -115.46 dBm". The room is safe, but it's the stricter
   D2's, and the devices listed are D1's. So staff who want more room are pointed at the wrong dish.
   This is the open question in NOTES.md.
4. **Long lists that aren't in order of frequency are very slow.** test/channels.sh's site takes 0.6
   seconds, and 77 with its permitted readings, ratings and loss tables shuffled. The answer is the
   same. README.md says only "slower". Does any instrument export its readings in another order?
