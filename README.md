# Local Time Lookup

This is a UDP server that converts between universal and local time, for wall displays and small
controllers that have no room for the world's time zone rules. It reports skipped hours, repeated
hours and the next clock changes, and when a schedule next fires.

## Running it
Build the server, and start it with the sample rules. It runs until you stop it with Ctrl-C or
SIGTERM, so give it a terminal of its own.

    stet build
    tmp/main --rules zones.txt --listen 127.0.0.1:8123

In a second terminal, paste these two lines into bash. They define `ask`, which sends a request and
prints the reply.

    exec 3<>/dev/udp/127.0.0.1/8123
    ask() { printf '%-300s' "$* " >&3; timeout 1 dd bs=1200 count=1 status=none <&3; }

**`local` gives the local time at an instant.** An instant is a number of Unix seconds, which count
from the start of 1970 in universal time. The `1` is a tag of your choice, which the reply repeats.

    $ ask 1 local Europe/Paris 1800000000
    1 ok 2027-01-15T09:00:00 3600 CET std
    1806195600 7200 CEST dst
    1824944400 3600 CET std
    more

So it's 09:00 in Paris, whose clocks are 3600 seconds ahead of universal time. That's called CET, and
is standard time. The next two lines are the upcoming changes. At the instant 1806195600, the clocks
go to 7200 seconds ahead, which is daylight time, and at 1824944400 they go back. `more` says that
other changes follow.

**`utc` gives the instants at which the clocks show a local time.** There's usually just one.

    $ ask 2 utc Europe/Paris 2027-01-15T09:00:00
    2 unique
    1800000000 3600 CET std
    $ ask 3 utc Europe/Paris 2027-10-31T02:30:00
    3 repeated
    1824942600 7200 CEST dst
    1824946200 3600 CET std
    $ ask 4 utc Europe/Paris 2027-03-28T02:30:00
    4 skipped 3600
    1806195600 7200 CEST dst

The second of these times occurs twice, as the clocks go back. The third never occurs, because the
clocks jump 3600 seconds over it at the instant 1806195600.

**`next` says when a schedule fires after an instant.** This one is for 22:00 and 06:30 from Monday
to Friday. Each firing has its instant, and then what `local` would say of it.

    $ ask 5 next Europe/Paris 1806039000 mon-fri 22:00,06:30
    5 due
    1806094800 2027-03-26T22:00:00 3600 CET std
    1806294600 2027-03-29T06:30:00 7200 CEST dst
    more

## The rules file
The file has the `Rule`, `Zone` and `Link` lines of the IANA time zone database, as `man zic`
describes them. zones.txt is a small sample. For the whole world, pass the tzdata.zi in your system's
zoneinfo folder, which takes about 0.2 s and 45 MB. The file is read once, so restart the server when
it changes. An offset, a saving or a time can begin with a plus sign, as in `+5:30`, which is the same
as none.

Each zone whose rules run to `max` costs about 260 KB of memory, so a `Link` is the cheap way to add a
name. Adding 1,000 such zones to the sample took the server to about 260 MB, and adding 1,000 links
left it at 4 MB.

A mistake in the file is reported with its line, and the server doesn't start. It exits with 2 for
that or a bad option, and with 1 if it can't listen or its socket fails. These count as mistakes too,
and NOTES.md has the rarer ones:
- The file isn't UTF-8, has a zero byte, or doesn't end with a line feed.
- No line of any zone names one of the sets of rules, which is what a misspelled name leaves. So if
  you remove zones from a file, remove the rules that only they used.
- An UNTIL doesn't name a later date and time than the one before it, whichever clocks they're read
  on.
- A zone has over 48 changes in one calendar year of universal time, or over 20 in two days.

A slip that leaves a well-formed file, such as a wrong month, can't be caught, and gives wrong times.
A file needs no end mark, so the same can be true of one that's cut off between two lines.

## The protocol
A request is one datagram of up to 1200 bytes, with spaces between its words. If no reply comes, ask
again.

| Request | First line of the reply | Then |
|-|-|-|
| `TAG local ZONE INSTANT [COUNT]` | `TAG ok LOCAL SETTING` | the next COUNT changes, and `more` or `end` |
| `TAG utc ZONE LOCAL` | `TAG unique` | the instant |
| | `TAG repeated` | each instant, earliest first |
| | `TAG skipped SECONDS` | the change at which the clocks jumped that far, over this time |
| `TAG next ZONE INSTANT DAYS TIMES [COUNT [IF_SKIPPED [IF_REPEATED]]]` | `TAG due` | the next COUNT firings, and `more` or `end` |
| any | `TAG pad SIZE` | nothing, as "Padding" explains |
| | `TAG error CODE` | nothing |

- TAG is 1 to 16 letters and digits of your choice.
- INSTANT is in Unix seconds. LOCAL is written as `2027-03-28T02:30:00`, in the years 0000 to 9999.
- SETTING is the offset in seconds ahead of universal time, the abbreviation, and `std` for standard
  time or `dst` for daylight time.
- Each change or instant is a line of the form `INSTANT SETTING`. Every line ends with a line feed.
- COUNT is from 0 to 20 for `local` and 0 to 14 for `next`, and is 2 if it's left out. After `more`,
  ask from the last instant listed to get the ones that follow. After `end`, there are no others.
- CODE is `bad-request`, `unknown-command`, `unknown-zone`, `bad-days`, `bad-time`, `bad-count` or
  `out-of-range`. If the word after the tag isn't exactly `local`, `utc` or `next`, it's
  `unknown-command`, whatever follows. A tag alone is a `bad-request`.

### Padding
**Add one space to each request, and then more until it has 300 bytes,** as `ask` does above. Put
nothing after them, not even a line feed, and stay within 1200 bytes. A sender's address can be
forged, so the server is careful with a request that isn't padded:
- A reply is never over three times its request's size. If yours is too short for its answer, you get
  `TAG pad SIZE`, and can ask again with SIZE bytes. 300 are always enough.
- A wrong command or a tag alone gets no reply, unless the datagram has at least 300 bytes and ends in
  a space. It isn't even told to pad, since it may be another service's answer to one of our replies.

### Schedules
`next` lists a schedule's firings strictly after INSTANT, earliest first. Each is a line of the form
`INSTANT LOCAL SETTING`, as `local` would give them.

DAYS is a list with commas, in small letters and with no leading zeros. A local date is wanted if any
item picks it, and an item picks nothing in a month that lacks its day.

| Item | Picks |
|-|-|
| `daily` | every date |
| `mon` to `sun` | that weekday |
| `mon-fri` | a range of weekdays. `fri-mon` wraps round, and `mon-mon` is Monday alone |
| `1` to `31`, or `last` | that day of the month |
| `1mon` to `5sun`, or `lastfri` | the month's first to fifth such weekday, or its last |

TIMES is a list with commas of 1 to 24 times of day, in any order, each `HH:MM` or `HH:MM:SS`. Each
time on each wanted date fires according to what `utc` says of it:

| `utc` says | It fires |
|-|-|
| `unique` | at its instant |
| `skipped` | if IF_SKIPPED is `jump`, the default, at the change that `utc` gives, even on a date that isn't wanted. With `drop`, never |
| `repeated` | if IF_REPEATED is `first`, the default, at its first instant, even if that has passed. With `last`, at its last, and with `both`, at every one |

Whatever falls on the same second is one firing. Only dates in the years 0000 to 9999 are wanted, and
an instant that's `out-of-range` never fires.

If `next` has too few or too many words, the error is `bad-request`. Otherwise the leftmost bad word
decides it, and a bad IF_SKIPPED or IF_REPEATED is a `bad-request`.

### Rare cases
A datagram never gets a reply if it's empty or over 1200 bytes, isn't UTF-8, or doesn't begin with a
tag. Asking again won't help.

At the very ends of the years 0000 to 9999, the instant of a listed change can itself be
`out-of-range`. To get the changes that follow it, ask for 20 from the latest instant before it that
isn't.

One forged datagram can start an endless exchange with a service that answers our replies with what
reads as a request. That's text which begins with a tag, and either has `local`, `utc` or `next` as
its second word, as `No local user` does, or has 300 to 1200 bytes and ends in a space, as a long help
text with a prompt or a record of fixed width might. UDP daytime, echo and another copy of this server
do neither.

## What's proved, and what's tested
`stet prove` checks the proofs, and `stet test --scripts` runs the tests.

The proofs begin once the file's text has been read into `Rule`, `Zone` and `Link` lines, and a
datagram has been received. They end when its reply is handed to the socket. They don't cover time:
a request that takes 10 s of processor time is dropped with no reply, though none that we could make
comes near that. Within those bounds, these are proved for every file that's accepted:
- **The rules are followed.** Each rule takes effect once in each of its years, at the time that it
  gives on its own clock, in order. At every instant, a zone has the offset and the daylight flag of
  the line and the rule that are then in force, and a link has its target's. src/meaning.stet says
  exactly how a zone's lines join.
- **A local time** is the instant plus that offset, written as the right date and time. A LOCAL in a
  request is read if, and only if, it's written just that way.
- **The round trip.** If you ask `utc` for the local time that `local` gave you, both padded to 300
  bytes, the reply has a line for the instant that you began with.
- **Repeated and skipped times.** A local time gives exactly the instants at which it occurs,
  earliest first. It's reported as skipped only if there are none, and with a change that jumps over
  it.
- **Upcoming changes** are in order. Each really changes the setting, and none is left out before the
  last that's listed. `end` means that there are no others, to a day after the end of 9999.
- **A schedule's firings** are in order, and are exactly the seconds after INSTANT that "Schedules"
  describes, up to the last that's listed. `more` comes only after COUNT of them, with another to
  follow, and `end` means that there are no others. So they don't depend on when you ask. At each
  one the clocks show a wanted time or, with `jump`, have just jumped over one.
- **DAYS and TIMES** are read if, and only if, they're written as above, and each item picks the
  dates that its row says.
- **Every request gets its reply,** as src/wire.stet spells it out, errors included. Only the
  datagrams described under "Padding" and "Rare cases" get none. A request of 300 bytes is never told
  to pad, and no reply is over 900 bytes.
- **A wrong command** is never carried out. If it has at least 300 bytes and ends in a space, it
  always gets `unknown-command` under its own tag, and a tag alone gets `bad-request`. Otherwise
  neither gets a reply.
- **No floods, in part.** A datagram gets at most one reply, sent to its sender and at most three
  times its size, and the server never answers one of its own replies. "Rare cases" says which
  other services could still keep an exchange going.
- **No datagram causes a panic** while its reply is worked out.

Whatever text a rules file holds, it's proved that compiling it ends without a panic, if memory lasts.
Either every zone and link that was read is served, or the file is refused with the number of one of
its lines. A file is never served if it ends partway through a line, or has a zero byte, an unused set
of rules, an UNTIL out of order or a zone with over 48 changes in a year.

These are only tested:
- **Reading the file.** That's each line and field, how an abbreviation is put together from a format,
  and the day on which a month begins, which is tested for every month.
- **Refusals.** The tests check which files are refused, that good ones aren't, and that the line
  named is the one at fault. They draw zones whose lines and rules collide, and damage a sample file
  word by word.
- **How long a request takes.** With the world's rules, the slowest `next` that we could make takes
  about 0.1 ms. If made-up rules skip all of a schedule's times, `drop` searches to the end of 9999
  while other callers wait. That took about 0.3 s with 48 changes in every year.
- **The running server.** The tests start and stop it, check its exit codes, and check that it
  receives datagrams of up to 1200 bytes and passes them on.

The tests also compare the replies with two clocks that tick through drawn rules, one for years of
rules and one for zones of several lines, and compare `next` with a controller that asks `utc` about
each day and time. test/real_zones.py and test/real_schedules.py compare them with what `zic` compiled
for every real zone, and skip on a system with no tzdata.zi.
