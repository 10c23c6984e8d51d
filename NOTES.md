# Notes

## Open questions
- SPEC.md gives no format for the rules. We read the source format of the IANA time zone database
  (the input of `zic`), so that the world's real rules can be supplied as they're published.
- SPEC.md gives no wire format. Ours is a line of text in one datagram, with instants in Unix
  seconds, which a small controller can write and read without a library.
- Is a new abbreviation or daylight flag a "change", if the offset stays the same? We say yes, since
  a display shows them.

## Rules that must always hold
1. The local time and offset that I'm given are the ones that the supplied rules say.
2. If I convert an instant to local time and back, the answer includes the second I started with.
3. A local time that occurs twice gives me both instants, and I'm told that a time was skipped only
   if it never occurs.
4. Upcoming changes come in order, and none is left out or made up.
5. A rules file with a mistake in it is refused at the start, and never served in part.
6. No datagram can stop the server, or use it to flood someone else.
