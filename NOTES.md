# Notes

## Open questions about the spec
- **Where an enclosure's ratings overlap, should the stronger one count?** The weaker does, which is
  safer if they're two tests that disagree. But a report may ask for 20 dB in 1400-1427 MHz and 30 dB
  in a band at 1420-1421 MHz, and an enclosure with just those two ratings is refused. Staff have to
  enter three that don't overlap, with the larger figure in the middle.
- **Should a gap in an old permit block new ones?** If a device that's already permitted was never
  measured in a protected band, nobody knows the total there. Every application is then refused, and
  the report names that device.
- **Should a band that's already full block a device that adds almost nothing?** It does: the limit
  applies to the total, however small the new share is.
- **Does loss depend on the terrain?** The spec gives positions and loss tables, so loss is looked up
  by frequency and distance alone. The tables have to describe the path with the least loss.
- **Is a limit a total power or a power density?** It's taken as the total power in its band, and is
  the same at every dish. To protect narrow channels, list each one as a band.
- **May a caller of the library bring an enclosure that the observatory doesn't list?** It may, and
  the device gets credit for the ratings that come with it. A file can only name a listed one.

## Rules that must always hold
1. Nothing is permitted if it and the equipment that's already permitted, added up as power, would
   be over the limit at any dish. Devices that are each quiet enough can fail together.
2. A band that wasn't measured from end to end is never taken to be silent.
3. Every protected band is checked at every dish, and each failing pair is listed once.
4. Every enclosure or site that we're offered really passes, and we're refused only if none does.
5. The shielding that we're told to fit is enough.
6. The dish and frequency that are named as the worst are the worst.
7. No device gets credit for loss or shielding that the tables don't give.

## Other rules
- A range of frequencies includes its start and not its end, so ranges that only touch don't overlap.
  Frequencies are exact to the hertz. Enter a single tone as a narrow range.
- A reading that's partly in a band counts there in full, and readings that overlap are both counted.
- A total that's exactly at the limit passes. If the permitted equipment alone reaches the limit,
  nothing more passes there. "Exactly" is to one part in a trillion, and with some 100,000 readings
  in one band, the sum's own rounding can be more than that and tip it either way.
- Loss isn't interpolated. Between two rows the smaller loss applies, and past the last row, that
  row's. Distances are rounded to the millimetre.
- Loss is unknown nearer than a table's first row, and in a band that the tables only partly cover.
  A pair with an unknown loss or emission fails, and no shielding mends it.
- Where several loss tables or enclosure ratings touch a band, the weakest applies to all of it. An
  enclosure that isn't rated for all of a band counts as 0 dB there.
- An unknown pair is worse than any known excess, and a pair that fails is worse than one that
  passes. Otherwise the worst is the one with the largest share of its own limit, and of equals, the
  first by band and then by dish. Shares within one part in a trillion are equal. An unknown pair's
  share is that of the device, or of all the permitted equipment, if either is known.
- A condition's enclosure replaces the proposed one, and enclosures aren't nested. A condition that
  names only a site keeps the proposed enclosure. If moving is enough, no enclosure is listed with it.
- Conditions are listed in the order of the input, starting with the proposed site. They aren't
  ranked by cost.
- The shielding needed is the whole rating, and not an amount to add to the proposed enclosure. It's
  given even if no listed enclosure is that good, in which case the verdict may still be refuse.
- Reported levels are rounded up to 0.01 dB. The verdict uses the unrounded ones. A limit is shown
  as it was given in JSON, and to the nearest 0.01 dB in text.
- A file is refused if it has a field that isn't known.
- An application gets no judgement, from a file or as records, if two of its sites have one name, or
  its device has the name of a permitted one. To judge a change to a permitted device, take it out
  of `permitted` first.
- Two names count as one if they differ only in invisible or control characters, in how an accent
  was typed, in spaces at their ends, or in the kind or number of spaces between two words. Capitals
  count, and so do letters of different alphabets that look alike. A name may be blank.
- In a file, a device's enclosure has to be a listed one. As records, a device brings its enclosure's
  ratings with it, so that needn't be listed, but an applicant's can't differ from a listed one of
  its name.
- A permit isn't recorded. Staff add the device to `permitted` themselves, with its conditions.
