# Reviews

## 2027-01-06, at e8cf552
No bug was found on input that a real user could have. All of this was tried on the built server:
- 15,000 drawn schedules around real zones' clock changes. All matched a model on Python's zoneinfo.
- 5,000 drawn rules files, against `zic` from glibc 2.36. Where both took the file, they differed only
  with a saving of `0d`, where this server kept to what the file says, and on one rule that was due
  just as its line ended, which NOTES.md covers.
- 100,000 drawn datagrams, most of them damaged, with each reply sent back and each `pad` obeyed. No
  reply was too large or was itself answered, and each size given was enough.
- The ends of the years 0000 and 9999, 64-bit edges, odd white space, tags alone, datagrams of 0 to
  65,507 bytes, bursts of 50,000, 16 callers at once, IPv6, a port that's taken, and SIGTERM while busy.
- Rules with a byte order mark and CR LF, given twice, cut short, piped in, reached through a link and
  replaced while in use, and with 2,000 zones or a chain of 10,000 links.

### Gaps for the owner to decide, worst first
1. **One forged datagram can start an endless exchange with another service.** NOTES.md names this gap
   in its rule 6. A stand-in for UDP daytime answered each datagram with the date, as in
   `Wed Jan  6 15:25:42 2027`, and the server answered each date with `Wed error unknown-command`.
   They went 20,000 rounds in 0.4 s, until the stand-in was stopped. The ticket for `unknown-command`
   asks for that reply. Decide this before the server faces an untrusted network.
2. **A rules file that has lost a rule gives wrong times with no warning.** Both of these are well
   formed, so they get past rule 5 in NOTES.md.
   - Mistype `EU` as `Eu` in the March rule of zones.txt. `1 local Europe/Paris 1814400000` gives
     `2027-07-01T01:00:00 3600 CET std` and `end`, where 02:00 CEST was meant. Nothing says that no
     zone uses `Eu`. `zic` accepts this too.
   - Put `Zone Europe/Paris 1:00 EU CET/CEST` before the two EU rules, and cut the file after the March
     one. `1 local Europe/Paris 1800000000` gives 10:00 CEST in January, and not 09:00 CET. NOTES.md
     names this gap. Cutting tzdata.zi between two zones only made the lost ones `unknown-zone`.
3. **Under made-up rules, one request can hold up every caller for 10 s, and never be answered.** For
   each month M, each day D from 1 to 28, and each hour H of 2, 6, 10, 14 and 18, write
   `R X 0 max - M D H 1 D`, and the same three hours later with `0 S`. Add `Z A 0 X A%sT`. Then
   `1 next A 1800000000 1,2,…,28 02:30 1 drop` should get `due` and `end`. It was stopped at the
   limit of 10 s of processor time and got no reply, so a device would ask again forever. Another
   caller was answered only after those 10 s. With H of 2 alone, it's answered in 2.5 s. README.md
   named the wait but promised a reply, and now gives the limit. This isn't counted as a bug, since it
   took 3,360 clock changes a year.

## 2027-01-06, at deddb18
No bug was found. This review looked where the one above didn't, again on the built server:
- 14,000 slips of one character in a hand-written rules file, and 6,000 real zones with a line lost,
  doubled or moved, against `zic`. Where both took the file, they differed only on `0d`, as above.
- 8,000 real zones given a new offset or new rules on the night of a clock change, some across the
  date line. `zic` differed on 261, each time with a rule that's due as its line ends or shortly
  before, which NOTES.md covers.
- Every change of all 447 real zones to the year 9999, 2.1 million in all. All matched zoneinfo.
- Paging through 1,000 drawn zones with changes at the calendar's ends, getting round `out-of-range`
  as README.md says to. No change was lost.
- 39 restarts by SIGKILL, SIGTERM and SIGINT, while 8 callers each paged through 210,000 firings.
  None was lost or came twice.
- Four floods of over 40 s: of `next`, of noise, of oversized datagrams, and from senders that each
  vanish at once. Memory didn't grow, and the server kept answering and stopped cleanly.
- 10,700 of the costliest schedules, across every real zone. The slowest reply took under 1 ms.
- Names that are keywords or aren't ASCII, the wrong kind of file, odd addresses to listen on, closed
  standard streams, and README.md's own example.

Listening on every interface wasn't tried, since the review kept to the loopback address.

### More gaps for the owner to decide, worst first
The three above are still open.
1. **An UNTIL that's repeated by mistake can be served, and give wrong times with no warning.** Here
   the second line was copied from the first, and should have ended at `2016 May 1 2:30`:

       Zone Caracas -4:00 - %z 2007 Dec 9 3:00
                    -4:30 - %z 2007 Dec 9 3:00
                    -4:00 - %z

   `1 local Caracas 1262304000` gives `2009-12-31T20:00:00 -14400 -04 std`, where 19:30 was meant.
   `zic` refuses line 2, as not ending after the line before it. This isn't counted as a bug under
   rule 5 in NOTES.md, since the clocks go back, so the line can fairly be read as lasting half an
   hour. NOTES.md doesn't name this difference from `zic`.
2. **An offset with a plus sign is refused, with a message that points elsewhere.**
   `Zone A +5:30 - IST` gets `'+5:30' isn't an offset of under 24 hours`. `zic` takes it, though
   `man zic` doesn't promise to. It isn't in NOTES.md's list of what's refused.
3. **Each zone whose rules run to `max` costs about 260 KB.** Adding 10,000 lines such as
   `Zone Site/1 1:00 EU CE%sT` to zones.txt made the server take 2.6 GB, and 23 s to start. As `Link`
   lines they took 6 MB and 0.02 s. README.md gives only the cost of the world's rules.
