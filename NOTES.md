# Notes

## Open questions about the spec
- **May a tale use a feature whose origin nobody has asked for?** Taken as yes, for parts that any
  animal might be born with, such as a neck. If its origin is asked for later, that tale is placed
  before the first use.
- **What if a child describes a feature that the animal has lost?** The loss stays true. The child
  hears how the animal got the feature, back when it had it, and is told where it went.
- **Does the mythology outlast a run?** Taken as yes, since it is "one growing mythology".

## Rules that must always hold
1. Each feature has exactly one origin, and asking again brings the same tale, word for word.
2. No tale uses a feature before the tale in which it was gained.
3. A feature won from another animal is missing from that animal in every later tale.
4. A tale that has been told is never changed, dropped or moved past another.
5. Any feature of any animal gets a tale, unless the earlier tales rule it out.
6. The collection prints every tale once, in mythical order.
