2027-01-06
Lunar year 2026, month 11, day 29
The month has 30 days
Solar term: Minor Cold

Laba Festival           2027-01-15  in 9 days
New Year                2027-02-06  in 31 days
Grandmother's birthday  2027-07-03  in 178 days

Coming days
Aunt in Seoul           2027-01-15  in 9 days  birthday
Laba Festival           2027-01-15  in 9 days
New Year's Eve          2027-02-05  in 30 days
Great-uncle             2027-02-06  in 31 days  49th day
New Year                2027-02-06  in 31 days
1952-07-21
Lunar year 1952, leap month 5, day 30
The month has 30 days
Solar term: Minor Heat

Double Seventh          1952-08-26  in 36 days
New Year                1953-02-14  in 208 days
Grandmother's birthday  1952-07-21  today!

Coming days
Double Seventh          1952-08-26  in 36 days
Ghost Festival          1952-09-03  in 44 days
Mid-Autumn Festival     1952-10-03  in 74 days
Double Ninth            1952-10-27  in 98 days
Grandmother             1952-10-28  in 99 days  100th day
1985-01-21
Lunar year 1985, month 1, day 1
The month has 30 days
Solar term: Major Cold

New Year                1985-01-21  today!
Grandmother's birthday  1985-07-17  in 177 days

Coming days
New Year                1985-01-21  today!
Aunt in Seoul           1985-01-28  in 7 days  birthday
Lantern Festival        1985-02-04  in 14 days
Qingming                1985-04-05  in 74 days
Dragon Boat Festival    1985-06-22  in 152 days
2057-10-01
Lunar year 2057, month 9, day 3 (uncertain)
The month has 29 days (uncertain)
Solar term: Autumn Equinox

Double Ninth            2057-10-07  in 6 days (uncertain)
New Year                2058-01-24  in 115 days
Grandmother's birthday  2058-07-19  in 291 days

Coming days
Double Ninth            2057-10-07  in 6 days (uncertain)
Great-uncle             2057-12-07  in 67 days  memorial 31
Winter Solstice         2057-12-21  in 81 days
Aunt in Seoul           2058-01-02  in 93 days  birthday
Laba Festival           2058-01-02  in 93 days
2200-02-13
Lunar year 2199, month 12, day 29
The month has 30 days
Solar term: Start of Spring

New Year's Eve          2200-02-14  tomorrow
New Year                outside the supported years
Grandmother's birthday  outside the supported years

Coming days
New Year's Eve          2200-02-14  tomorrow
Grandmother             outside the supported years
Great-uncle             outside the supported years
Aunt in Seoul           outside the supported years
New Year                outside the supported years
1900-01-30
Lunar year 1900, month 1, day 1
The month has 30 days
Solar term: Major Cold

New Year                1900-01-30  today!
Grandmother's birthday  outside the supported years

Coming days
New Year                1900-01-30  today!
Lantern Festival        1900-02-13  in 14 days
Qingming                1900-04-05  in 65 days
Dragon Boat Festival    1900-06-01  in 122 days
Double Seventh          1900-08-01  in 183 days
2027-01-07
Lunar year 2026, month 11, day 30
The month has 30 days
Solar term: Minor Cold

Laba Festival           2027-01-15  in 8 days
New Year                2027-02-06  in 30 days
Grandmother's birthday  2027-07-03  in 177 days

Coming days
Aunt in Seoul           2027-01-15  in 8 days  birthday
Laba Festival           2027-01-15  in 8 days
New Year's Eve          2027-02-05  in 29 days
Great-uncle             2027-02-06  in 30 days  49th day
New Year                2027-02-06  in 30 days
2027-01-07
Lunar year 2026, month 12, day 1
The month has 30 days
Solar term: Minor Cold

Laba Festival           2027-01-14  in 7 days
New Year                2027-02-06  in 30 days
Grandmother's birthday  2027-07-03  in 177 days

Coming days
Laba Festival           2027-01-14  in 7 days
Aunt in Seoul           2027-01-15  in 8 days  birthday
New Year's Eve          2027-02-05  in 29 days
Great-uncle             2027-02-06  in 30 days  49th day
New Year                2027-02-06  in 30 days
clock: no such date
exit 1
clock: no such time zone
exit 1
usage: clock [YYYY-MM-DD [MINUTES_EAST_OF_GREENWICH]]
exit 2
