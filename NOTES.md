# Notes

## Open questions about the spec
None.

## Rules that must always hold
1. No permit, condition, shielding figure or refit leaves any dish over its own limit, once the
   device and the permitted equipment are added up as power. Devices that are each quiet enough can
   fail together.
2. A band that wasn't measured from end to end is never taken to be silent.
3. Every protected band is checked at every dish, and each failing pair is listed once.
4. Every enclosure or site that we're offered really passes, and we're refused only if none does. A
   condition that moves a device gives the position at which it passes, whatever the sites are called.
5. The shielding that we're told to fit is enough.
6. The dish and frequency that are named as the worst are the worst.
7. No device gets credit for loss or shielding that the tables don't give.
8. Every refit that we're offered really lets the device in, on the conditions given, in every band
   at every dish. We're told that none would do only if none would.
9. The room that the audit gives is really there at every dish, and it shows a dish whose own total
   and limit leave that room. Missing data never shows as room.

## Other rules

### Frequencies, loss and shielding
- A range of frequencies includes its start and not its end, so ranges that only touch don't overlap.
  Frequencies are exact to the hertz. Enter a single tone as a narrow range, and to protect narrow
  channels, list each one as a band.
- A reading that's partly in a band counts there in full, and readings that overlap are both counted.
- Loss goes by frequency and distance alone, so the tables have to describe the path with the least.
  It isn't interpolated. Between two rows the smaller loss applies, and past the last row, that
  row's. Distances are rounded to the millimetre.
- Loss is unknown nearer than a table's first row, and in a band that the tables only partly cover.
- A pair with an unknown loss or emission fails, and no shielding mends it. So if a permitted device
  wasn't measured across a band, every application is refused, and the report names that device.
- The weaker of overlapping ratings counts. To get credit for a stronger rating inside a weaker one,
  enter ratings that don't overlap. Where bands overlap, an enclosure needs the larger of their figures.

### Judging
- A total that's exactly at the limit passes. If the permitted equipment alone reaches the limit,
  the pair is full, and nothing more passes there, however quiet it is. With some 100,000 readings in
  one band, the sum's own rounding can be more than one part in a trillion, and tip it either way.
- An unknown pair is worse than any known excess, and a pair that fails is worse than one that
  passes. Otherwise the worst is the one with the largest share of its own limit, and of equals, the
  first by band and then by dish. Shares within one part in a trillion are equal. An unknown pair's
  share is that of the device, or of all the permitted equipment, if either is known.
- A condition's enclosure replaces the proposed one, and enclosures aren't nested. A condition that
  names only a site keeps the proposed enclosure.
- Conditions are listed in the order of the input, starting with the proposed site. They aren't
  ranked by cost.
- The shielding needed is the whole rating, and not an amount to add to the proposed enclosure. It's
  given even if no listed enclosure is that good, in which case the verdict may still be refuse.

### Reports
- Levels are rounded up to 0.01 dB, and percentages up to two places. Room and margins are rounded
  down to 0.01 dB. The verdict uses the unrounded figures. A limit is shown to the nearest 0.01 dB,
  except that JSON shows one that hasn't been lowered as it was given.
- In a condition's text, a position isn't rounded, and zero has no sign. The site's name comes last,
  in quotes, with a backslash before each `"` or `\` in it. An older JSON report has no positions, so
  if the library is given one, its text says only "move it", with the site's name last.
- The audit and `--make-room` each name five devices at most. Devices go by their dBm or their largest
  margin as it's shown, largest first, and equals keep the file's order. The audit counts the others
  and adds them up.

### Input
- A file is refused if it has a field that isn't known.
- To judge a change to a permitted device, take it out of `permitted` first.
- Two names count as one if they differ only in invisible or control characters, in how an accent
  was typed, in spaces at their ends, or in the kind or number of spaces between two words. Capitals
  count, and so do letters of different alphabets that look alike. A name may be blank.
- As a record, a device brings its enclosure's ratings with it, so that enclosure needn't be listed.
  A permitted record's enclosure may even have a listed one's name with other ratings. Its refit can
  then name the enclosure that it seems to be in already.
- `--audit` is bad input with an application or `--make-room`. Without it, an application is needed.

### The audit
- It judges the permitted equipment alone, and lists the missing data. A full pair has no room, and
  an unknown one has no total, room or devices.
- A band's room is the least that any dish has. A dish sets it if its own room, rounded down, is the
  figure shown. Unless the worst dish does, the first that does is shown too.
- With nothing permitted there's no total, and the room is the strictest dish's limit. That holds even
  in a band with no loss table, since nothing reaches the dishes.

### Making room
- A device's refits are in the order of the enclosures.
- The application stays refused until a refit has been made and recorded.
