# Notes

## Open questions about the spec
- **Should a gap in an old permit block new ones?** If a device that's already permitted was never
  measured in a protected band, nobody knows the total there. Every application is then refused, and
  the report names that device.
- **Should a band that's already full block a device that adds almost nothing?** It does: the limit
  applies to the total, however small the new share is.
- **Does loss depend on the terrain?** The spec gives positions and loss tables, so loss is looked up
  by frequency and distance alone. The tables have to describe the path with the least loss.
- **Is a limit a total power or a power density?** It's taken as the total power in its band, and is
  the same at every dish. To protect narrow channels, list each one as a band.

## Rules that must always hold
1. Nothing is permitted if it and the equipment that's already permitted, added up as power, would
   be over the limit at any dish. Devices that are each quiet enough can fail together.
2. A band that wasn't measured from end to end is never taken to be silent.
3. Every protected band is checked at every dish, and each failing pair is listed once.
4. Every enclosure or site that we're offered really passes, and we're refused only if none does.
5. The shielding that we're told to fit is enough.
6. The dish and frequency that are named as the worst are the worst.
7. No device gets credit for loss or shielding that the tables don't give.
