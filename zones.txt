# A sample, which has only today's rules. For every zone and its history, use the tz database.

#    NAME FROM TO  - IN  ON      AT    SAVE LETTERS
Rule EU   1996 max - Mar lastSun 1:00u 1:00 S
Rule EU   1996 max - Oct lastSun 1:00u 0    -
Rule US   2007 max - Mar Sun>=8  2:00  1:00 D
Rule US   2007 max - Nov Sun>=1  2:00  0    S

#    NAME             STDOFF RULES FORMAT [UNTIL]
Zone Europe/Paris     1:00   EU    CE%sT
Zone America/New_York -5:00  US    E%sT
Zone Asia/Kathmandu   5:30   -     %z     1986
                      5:45   -     %z
Zone Etc/UTC          0      -     UTC

#    TARGET  NAME
Link Etc/UTC UTC
