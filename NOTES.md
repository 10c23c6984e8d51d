# Notes

## Rules that must always hold
1. The local time and offset that I'm given are the ones that the supplied rules say.
2. If I convert an instant to local time and back, the answer includes the second I started with.
3. A local time that occurs twice gives me both instants, and I'm told that a time was skipped only
   if it never occurs.
4. Upcoming changes come in order, and none is left out or made up.
5. A rules file with a mistake in it is refused at the start, and never served in part. "Which files
   are refused" says what counts as a mistake.
6. No datagram can stop the server, or use it to flood someone else. So no reply is over three times
   its request's size, and the server never answers one of its own replies. A datagram with no good
   command is answered only if it has at least 300 bytes and ends in a space.
7. My schedule's firings don't depend on when I ask. If I ask again from any second, even after a
   restart in a repeated hour, I get exactly the firings after it, in order, with none lost and none
   twice.
8. Every firing is at a local time that I asked for, or at the jump over one.
9. If I mistype a command, it's never carried out as some other command. If I pad as rule 6 says, I'm
   always told so, under my own tag.

## Other rules

### Requests
- Zone names are matched exactly, including their case.
- INSTANT and COUNT can have a plus sign or leading zeros, so `03` and `+3` are 3.
- An instant is `out-of-range` if its local year isn't from 0000 to 9999. A number too large for 64
  bits is a `bad-time`, and so is 23:59:60, since there are no leap seconds.
- `local` and `utc` report too few words first, then an unknown zone, then too many words, and then
  the leftmost bad word. But a bad COUNT comes before an instant that's `out-of-range`, unless that's
  over a day outside the years 0000 to 9999 in universal time.
- A schedule's DAYS and TIMES can name the same day or time twice. Each time that's written counts
  toward the 24.

### Answers
- A new abbreviation or daylight flag is a change, even if the offset stays the same.
- `dst` is what the file says. The tz database marks Ireland's winter as `dst`, with a negative saving.
- A local time that occurs three or more times is `repeated`, with all of its instants.
- If the clocks jump over a time twice and never show it, `utc` gives the first jump, so a schedule
  fires only at that one.

### What a rules file means
- Before its first rule, a line has no saving, and the letters of the first rule with none to take
  effect on its clocks, even if the line has ended by then. If all of its standard rules have a
  saving, such as `1:00s`, it has no letters, whereas `zic` starts it with that saving.
- If a zone's new line sets the clocks back, it begins with any of its rules whose time they had
  already reached, as in `zic`. A rule that would take effect just as its line ends is ignored.
- Rules take effect in the order of their instants, even across a new year, and a rule is never
  merged with another rule, or with a later end of its line. `zic` differs on both, though not for
  any real zone.

### Which files are refused
A file is refused for the mistakes that README.md lists, and for those below. If it has several, the
one that's reported is from the earliest of these steps.
1. **Its bytes,** even those in a comment. README.md has these mistakes.
2. **Its lines,** from the top. Besides a line that's badly written, the mistakes here are:
   - a name that's defined twice, or no zone at all
   - a zone name over 255 bytes, which might not fit in a request
   - a year outside 0 to 9999, an offset or saving of 24 hours, or a time of 1000 hours
   - quoted fields, fractions of a second, the year `minimum` or Leap lines. tzdata.zi has none.
3. **Its sets of rules.** A missing set comes before an unused one. Both come before the next steps,
   since a misspelled name may be the cause of what those find.
4. **Each zone.** Only what it comes to use is checked, so `EST/%s` passes in a zone with no daylight
   time. The mistakes here are:
   - two rules for one instant, or a rule or an UNTIL for a time that a rule has just skipped
   - a line that ends before it begins, or an UNTIL out of order
   - an offset that reaches 24 hours with its saving
   - an abbreviation that isn't 1 to 16 letters, digits and signs, which might not fit in a reply.
     That includes one with a `%s`, where its line has no letters.
   - too many changes. The limits leave out a rule or a line that alters nothing, and whatever comes
     over a day after the end of 9999. A change that breaks both is reported as over 20 in two days.
5. **Its links,** which are wrong if they lead to a missing zone or in a circle.
