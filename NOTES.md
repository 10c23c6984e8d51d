# Notes

## Rules that must always hold
1. The local time and offset that I'm given are the ones that the supplied rules say.
2. If I convert an instant to local time and back, the answer includes the second I started with.
3. A local time that occurs twice gives me both instants, and I'm told that a time was skipped only
   if it never occurs.
4. Upcoming changes come in order, and none is left out or made up.
5. A rules file with a mistake in it is refused at the start, and never served in part. That
   includes one with an unused set of rules, an UNTIL out of order, or a zone that has over 48
   changes in a year.
6. No datagram can stop the server, or use it to flood someone else. So no reply is over three times
   its request's size, and the server never answers one of its own replies. A datagram with no good
   command is answered only if it has at least 300 bytes and ends in a space.
7. My schedule's firings don't depend on when I ask. If I ask again from any second, even after a
   restart in a repeated hour, I get exactly the firings after it, in order, with none lost and none
   twice.
8. Every firing is at a local time that I asked for, or at the jump over one.
9. If I mistype a command, it's never carried out as some other command. If I pad as rule 6 says, I'm
   always told so, under my own tag.

## Other rules
- Zone names are matched exactly, including their case.
- A new abbreviation or daylight flag is a change, even if the offset stays the same.
- There are no leap seconds, so 23:59:60 is a `bad-time`.
- An instant is `out-of-range` if its local year isn't from 0000 to 9999. A number too large for 64
  bits is a `bad-time`. Changes are listed up to a day after the end of 9999, universal time.
- Before its first rule, a line has no saving, and the letters of the first rule with none to take
  effect on its clocks, even if the line has ended by then. If all of its standard rules have a
  saving, such as `1:00s`, it has no letters, so a `%s` is refused. `zic` starts it with that saving.
- If a zone's new line sets the clocks back, it begins with any of its rules whose time they had
  already reached, as in `zic`. A rule that's due just as its line ends is ignored.
- A local time that occurs three or more times is `repeated`, with all of its instants.
- A schedule's DAYS and TIMES can name the same day or time twice. It still fires once, but each
  time that's written counts toward the 24.
- COUNT is read as a number, for `next` as for `local`, so `03` and `+3` are 3.
- If the clocks jump over a time twice and never show it, `utc` gives the first jump, so a schedule
  fires only at that one.
- `dst` is what the file says. The tz database marks Ireland's winter as `dst`, with a negative saving.
- Rules take effect in the order of their instants, even across a new year, and a rule is never
  merged with another rule, or with a later end of its line. `zic` differs on both, though not for
  any real zone.
- A rules file is refused if it has:
  - a zero byte, or a last line with no line feed, as in `zic`
  - a byte that isn't UTF-8, even in a comment
  - two rules of a zone for one instant, or a rule or an UNTIL for a time that a rule has just skipped
  - a name that's defined twice, a missing rule set or zone, a circle of links, or no zone at all
  - a year outside 0 to 9999, an offset or saving of 24 hours, or a time of 1000 hours
  - a zone name over 255 bytes, an abbreviation in use that isn't 1 to 16 letters, digits and signs,
    or over 20 changes of one zone in two days. These keep each request and reply in one datagram.
  - quoted fields, fractions of a second, the year `minimum` or Leap lines. tzdata.zi has none.
- The limits of 20 changes in two days and 48 in a year leave out a rule or a line that alters
  nothing, and whatever comes over a day after the end of 9999.
- Once every line has been read, a missing set of rules is reported first, then an unused one, and
  then any other mistake, since a misspelled name may be its cause.
- Only what a zone comes to use is checked, so `EST/%s` passes in a zone with no daylight time.
- A rules file needs no end mark, so one that's cut off exactly between two lines can be served
  without the rest.
