# Notes

## Open questions
- SPEC.md gives no format for the rules. We read the source format of the IANA time zone database
  (the input of `zic`), so that the world's real rules can be supplied as they're published.
- SPEC.md gives no wire format. Ours is a line of text in one datagram, with instants in Unix
  seconds, which a small controller can write and read without a library.
- Is a new abbreviation or daylight flag a "change", if the offset stays the same? We say yes, since
  a display shows them.
- Within two days of either end of the years 0000 to 9999, a listed change can itself be
  `out-of-range`, so asking from it fails. No real zone has one. Should `local` answer there? It would
  need a longer year or no LOCAL, which callers would have to expect, so it doesn't.
- A rules file that's cut off exactly between two lines can look whole, and is then served without
  the rest. Should the server insist on an end mark or a checksum? Published files have neither, so
  it doesn't.
- Should a mistake that affects no answer stop the server? We only check what a zone comes to use, so
  `EST/%s` passes in a zone with no daylight time, though `zic` refuses it.
- What if a zone's standard rules all have a saving, such as `1:00s`? Before its first rule we give
  it none, and so refuse a `%s`. `zic` starts it with that saving. No real zone has this.

## Rules that must always hold
1. The local time and offset that I'm given are the ones that the supplied rules say.
2. If I convert an instant to local time and back, the answer includes the second I started with.
3. A local time that occurs twice gives me both instants, and I'm told that a time was skipped only
   if it never occurs.
4. Upcoming changes come in order, and none is left out or made up.
5. A rules file with a mistake in it is refused at the start, and never served in part.
6. No datagram can stop the server, or use it to flood someone else.

## Other rules
- Zone names are matched exactly, including their case.
- There are no leap seconds, so 23:59:60 is a `bad-time`.
- An instant is `out-of-range` if its local year isn't from 0000 to 9999. A number too large for 64
  bits is a `bad-time`. Changes are listed up to a day after the end of 9999, universal time.
- Before its first rule, a line has no saving, and the letters of the first rule with none to take
  effect on its clocks, even if the line has ended by then.
- If a zone's new line sets the clocks back, it begins with any of its rules whose time they had
  already reached, as in `zic`. A rule that's due just as its line ends is ignored.
- A local time that occurs three or more times is `repeated`, with all of its instants.
- `dst` is what the file says. The tz database marks Ireland's winter as `dst`, with a negative saving.
- Rules take effect in the order of their instants, even across a new year, and a rule is never
  merged with another rule, or with a later end of its line. `zic` differs on both, though not for
  any real zone.
- A rules file is refused if it has:
  - a zero byte, or a last line with no line feed, as in `zic`
  - a byte that isn't UTF-8, even in a comment
  - two rules of a zone for one instant, or a rule or an UNTIL for a time that a rule has just skipped
  - a name that's defined twice, a missing rule set or zone, a circle of links, or no zone at all
  - a year outside 0 to 9999, an offset or saving of 24 hours, or a time of 1000 hours
  - a zone name over 255 bytes, an abbreviation in use that isn't 1 to 16 letters, digits and signs,
    or over 20 changes of one zone in two days. These keep each request and reply in one datagram.
  - quoted fields, fractions of a second, the year `minimum` or Leap lines. tzdata.zi has none.
