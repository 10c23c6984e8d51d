# Reviews

## 2027-01-06, at e8cf552
No bug was found on input that a real user could have. All of this was tried on the built server:
- 15,000 drawn schedules around real zones' clock changes. All matched a model on Python's zoneinfo.
- 5,000 drawn rules files, against `zic` from glibc 2.36. Where both took the file, they differed only
  with a saving of `0d`, where this server kept to what the file says, and on one rule that was due
  just as its line ended, which NOTES.md covers.
- 100,000 drawn datagrams, most of them damaged, with each reply sent back and each `pad` obeyed. No
  reply was too large or was itself answered, and each size given was enough.
- The ends of the years 0000 and 9999, 64-bit edges, odd white space, tags alone, datagrams of 0 to
  65,507 bytes, bursts of 50,000, 16 callers at once, IPv6, a port that's taken, and SIGTERM while busy.
- Rules with a byte order mark and CR LF, given twice, cut short, piped in, reached through a link and
  replaced while in use, and with 2,000 zones or a chain of 10,000 links.

### Gaps for the owner to decide, worst first
1. **One forged datagram can start an endless exchange with another service.** NOTES.md names this gap
   in its rule 6. A stand-in for UDP daytime answered each datagram with the date, as in
   `Wed Jan  6 15:25:42 2027`, and the server answered each date with `Wed error unknown-command`.
   They went 20,000 rounds in 0.4 s, until the stand-in was stopped. The ticket for `unknown-command`
   asks for that reply. Decide this before the server faces an untrusted network.
2. **A rules file that has lost a rule gives wrong times with no warning.** Both of these are well
   formed, so they get past rule 5 in NOTES.md.
   - Mistype `EU` as `Eu` in the March rule of zones.txt. `1 local Europe/Paris 1814400000` gives
     `2027-07-01T01:00:00 3600 CET std` and `end`, where 02:00 CEST was meant. Nothing says that no
     zone uses `Eu`. `zic` accepts this too.
   - Put `Zone Europe/Paris 1:00 EU CET/CEST` before the two EU rules, and cut the file after the March
     one. `1 local Europe/Paris 1800000000` gives 10:00 CEST in January, and not 09:00 CET. NOTES.md
     names this gap. Cutting tzdata.zi between two zones only made the lost ones `unknown-zone`.
3. **Under made-up rules, one request can hold up every caller for 10 s, and never be answered.** For
   each month M, each day D from 1 to 28, and each hour H of 2, 6, 10, 14 and 18, write
   `R X 0 max - M D H 1 D`, and the same three hours later with `0 S`. Add `Z A 0 X A%sT`. Then
   `1 next A 1800000000 1,2,…,28 02:30 1 drop` should get `due` and `end`. It was stopped at the
   limit of 10 s of processor time and got no reply, so a device would ask again forever. Another
   caller was answered only after those 10 s. With H of 2 alone, it's answered in 2.5 s. README.md
   named the wait but promised a reply, and now gives the limit. This isn't counted as a bug, since it
   took 3,360 clock changes a year.
