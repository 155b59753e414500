2027-01-06
Lunar year 2026, month 11, day 29
The month has 30 days
Solar term: Minor Cold

Laba Festival           2027-01-15  in 9 days
New Year                2027-02-06  in 31 days
Grandmother's birthday  2027-07-03  in 178 days
1952-07-21
Lunar year 1952, leap month 5, day 30
The month has 30 days
Solar term: Minor Heat

Double Seventh          1952-08-26  in 36 days
New Year                1953-02-14  in 208 days
Grandmother's birthday  1952-07-21  today!
1985-01-21
Lunar year 1985, month 1, day 1
The month has 30 days
Solar term: Major Cold

New Year                1985-01-21  today!
Grandmother's birthday  1985-07-17  in 177 days
2057-10-01
Lunar year 2057, month 9, day 3 (uncertain)
The month has 29 days (uncertain)
Solar term: Autumn Equinox

Double Ninth            2057-10-07  in 6 days (uncertain)
New Year                2058-01-24  in 115 days
Grandmother's birthday  2058-07-19  in 291 days
2200-02-13
Lunar year 2199, month 12, day 29
The month has 30 days
Solar term: Start of Spring

New Year's Eve          2200-02-14  tomorrow
New Year                outside the supported years
Grandmother's birthday  outside the supported years
clock: no such date
exit 1
clock: no such time zone
exit 1
usage: clock [YYYY-MM-DD [MINUTES_EAST_OF_GREENWICH]]
exit 2
