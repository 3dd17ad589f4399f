# Notes

## Open questions
- **What makes two plain numbers a location?** The spec doesn't say, and `120.50, 13.75` may be
  prices. Numbers with no letter, label or minutes are rewritten only if both have three decimal
  places. Shorter ones are left alone and listed. The caller can change the three.
- **Should labels survive a rewrite?** They do, and the numbers stay in their labels' order. So
  "one style" covers the numbers, and no word of the note is deleted.
- **Is `40°59'60"` a mistake?** Careless converters print it and it has one meaning, so exactly
  sixty is read and carried. Anything over sixty is refused.

## Rules that must always hold
1. My location doesn't move: what's written is the nearest value that its digits can show.
2. I don't lose precision unless I ask to, and I don't get digits that the original can't support.
3. Minutes and seconds never print as sixty.
4. South stays south and west stays west, even less than one degree from zero.
5. Latitude and longitude are never swapped by a guess. A pair that works in either order follows
   my convention, or is left alone and listed.
6. No latitude is written beyond 90°, and no longitude beyond 180°.
7. The rest of my text is untouched, byte for byte.
