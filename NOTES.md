# Notes

## Open questions about the spec
None.

## Rules that must always hold
1. No permit, condition, shielding figure or refit leaves any dish over its own limit, once the
   device and the permitted equipment are added up as power. Devices that are each quiet enough can
   fail together.
2. A band that wasn't measured from end to end is never taken to be silent.
3. Every protected band is checked at every dish, and each failing pair is listed once.
4. Every enclosure or site that we're offered really passes, and we're refused only if none does. A
   condition that moves a device gives the position at which it passes, whatever the sites are called.
5. The shielding that we're told to fit is enough.
6. The dish and frequency that are named as the worst are the worst.
7. No device gets credit for loss or shielding that the tables don't give.
8. Every refit that we're offered really lets the device in, on the conditions given, in every band
   at every dish. We're told that none would do only if none would.
9. The room that the audit gives is really there at every dish, and it shows a dish whose own total
   and limit leave that room. Missing data never shows as room.

## Other rules
- A limit is the total power in its band. To protect narrow channels, list each one as a band.
- A dish's own limit in a band is the band's, less the dish's `stricter_db`. That's from 0 to 100, is
  0 if it's left out, and mustn't take any band's limit below -400 dBm. Wherever these rules or a
  report speak of a pair's limit, excess or percentage, that's by the dish's own limit.
- A range of frequencies includes its start and not its end, so ranges that only touch don't overlap.
  Frequencies are exact to the hertz. Enter a single tone as a narrow range.
- A reading that's partly in a band counts there in full, and readings that overlap are both counted.
- A total that's exactly at the limit passes. If the permitted equipment alone reaches the limit,
  nothing more passes there, however quiet it is. "Exactly" is to one part in a trillion, and with
  some 100,000 readings in one band, the sum's own rounding can be more than that and tip it either
  way.
- Loss goes by frequency and distance alone, so the tables have to describe the path with the least.
- Loss isn't interpolated. Between two rows the smaller loss applies, and past the last row, that
  row's. Distances are rounded to the millimetre.
- Loss is unknown nearer than a table's first row, and in a band that the tables only partly cover.
  A pair with an unknown loss or emission fails, and no shielding mends it.
- A gap in an old permit blocks new ones. If a permitted device wasn't measured across a band, every
  application is refused, and the report names that device.
- Where several loss tables or enclosure ratings touch a band, the weakest applies to all of it. An
  enclosure that isn't rated for all of a band counts as 0 dB there. So to get credit for a stronger
  rating inside a weaker one, enter ratings that don't overlap.
- An unknown pair is worse than any known excess, and a pair that fails is worse than one that
  passes. Otherwise the worst is the one with the largest share of its own limit, and of equals, the
  first by band and then by dish. Shares within one part in a trillion are equal. An unknown pair's
  share is that of the device, or of all the permitted equipment, if either is known.
- A condition's enclosure replaces the proposed one, and enclosures aren't nested. A condition that
  names only a site keeps the proposed enclosure. If moving is enough, no enclosure is listed with it.
- Conditions are listed in the order of the input, starting with the proposed site. They aren't
  ranked by cost.
- A position of zero has no sign in a condition's text. If the library is given an older JSON report,
  which has no positions, its text says only "move it", with the site's name last.
- The shielding needed is the whole rating, and not an amount to add to the proposed enclosure. It's
  given even if no listed enclosure is that good, in which case the verdict may still be refuse.
- Reported levels are rounded up to 0.01 dB, and percentages up to two places. Room and margins are
  rounded down to 0.01 dB. The verdict uses the unrounded figures. A limit is shown to the nearest
  0.01 dB, except that JSON shows one that hasn't been lowered as it was given.
- A file is refused if it has a field that isn't known.
- An application gets no judgement, from a file or as records, if two of its sites have one name, or
  its device has the name of a permitted one. To judge a change to a permitted device, take it out
  of `permitted` first.
- Two names count as one if they differ only in invisible or control characters, in how an accent
  was typed, in spaces at their ends, or in the kind or number of spaces between two words. Capitals
  count, and so do letters of different alphabets that look alike. A name may be blank.
- In a file, a device's enclosure has to be a listed one. As records, a device brings its enclosure's
  ratings with it, so that needn't be listed. An applicant's can't differ from a listed one of its
  name. A permitted device's may, so its refit can name the enclosure that it seems to be in already.
- A permit isn't recorded. Staff add the device to `permitted` themselves, with its conditions.

### The audit
- It judges the permitted equipment alone. A pair is unknown, is full (the equipment reaches the
  limit), or has room. Each full or unknown pair is listed once, with the missing data.
- Each band is shown at its worst dish, by the order above. Its room is the power that one more
  device may put into any dish, so it's the least that any dish has. That may not be the worst dish,
  if dishes tie or another is stricter.
- A dish sets a band's room if its own room, rounded down to 0.01 dB, is the figure shown. Unless the
  worst dish does, the first that does is shown too, with its total, limit and devices.
- A full pair has no room. An unknown one has no total, room or devices. With nothing permitted
  there's no total, and the room is the strictest dish's limit.
- With nothing permitted, a band with no loss table still has room, since nothing reaches the dishes.
- Devices go by their dBm as shown, largest first, and equals keep the file's order. The first five
  in that order are named, and the others are counted and added up.
- `--audit` is bad input with an application or `--make-room`. Without it, an application is needed.

### Making room
- `--make-room` changes no verdict, exit code or file. It adds refits to a refusal, and to nothing
  else. The application stays refused until a refit has been made and recorded.
- A refit puts one permitted device, where it stands, in one listed enclosure, which replaces its
  own. It counts exactly when the application wouldn't be refused by the observatory so changed, and
  is given with the verdict and conditions that it would then get.
- A refit's margin is how many dB under the limit the permitted equipment alone would then be, at
  the band and dish where it has the largest share of that dish's own limit.
- Devices go by their largest margin as shown, and equals keep the file's order. The first five are
  given, each with all of its refits in the order of the enclosures. The report says whether others
  have a refit too, or else that no single refit would do.
