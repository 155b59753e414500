// Compares the library with the Chinese calendar as it's published. The table was written down
// without a copy of the source at hand, and wasn't made from the library's answers.

import ../lunar
import ./helpers { leap, on, ordinary }

// One entry for each year from 1929, when China's calendar took its present zone, to 2100. They're
// in the packed form that many almanac programs use. Bits 15 to 4 say which of months 1 to 12 have
// 30 days, the lowest four bits are the leap month's number, and bit 16 says if that has 30 days.
const years: [Int; _] = [
  0x04970, 0x06566, 0x0d4a0, 0x0ea50, 0x16a95, 0x05ad0, 0x02b60, 0x186e3, 0x092e0, 0x1c8d7, 0x0c950,
  0x0d4a0, 0x1d8a6, 0x0b550, 0x056a0, 0x1a5b4, 0x025d0, 0x092d0, 0x0d2b2, 0x0a950, 0x0b557, 0x06ca0,
  0x0b550, 0x15355, 0x04da0, 0x0a5b0, 0x14573, 0x052b0, 0x0a9a8, 0x0e950, 0x06aa0, 0x0aea6, 0x0ab50,
  0x04b60, 0x0aae4, 0x0a570, 0x05260, 0x0f263, 0x0d950, 0x05b57, 0x056a0, 0x096d0, 0x04dd5, 0x04ad0,
  0x0a4d0, 0x0d4d4, 0x0d250, 0x0d558, 0x0b540, 0x0b6a0, 0x195a6, 0x095b0, 0x049b0, 0x0a974, 0x0a4b0,
  0x0b27a, 0x06a50, 0x06d40, 0x0af46, 0x0ab60, 0x09570, 0x04af5, 0x04970, 0x064b0, 0x074a3, 0x0ea50,
  0x06b58, 0x05ac0, 0x0ab60, 0x096d5, 0x092e0, 0x0c960, 0x0d954, 0x0d4a0, 0x0da50, 0x07552, 0x056a0,
  0x0abb7, 0x025d0, 0x092d0, 0x0cab5, 0x0a950, 0x0b4a0, 0x0baa4, 0x0ad50, 0x055d9, 0x04ba0, 0x0a5b0,
  0x15176, 0x052b0, 0x0a930, 0x07954, 0x06aa0, 0x0ad50, 0x05b52, 0x04b60, 0x0a6e6, 0x0a4e0, 0x0d260,
  0x0ea65, 0x0d530, 0x05aa0, 0x076a3, 0x096d0, 0x04afb, 0x04ad0, 0x0a4d0, 0x1d0b6, 0x0d250, 0x0d520,
  0x0dd45, 0x0b5a0, 0x056d0, 0x055b2, 0x049b0, 0x0a577, 0x0a4b0, 0x0aa50, 0x1b255, 0x06d20, 0x0ada0,
  0x14b63, 0x09370, 0x049f8, 0x04970, 0x064b0, 0x168a6, 0x0ea50, 0x06b20, 0x1a6c4, 0x0aae0, 0x092e0,
  0x0d2e3, 0x0c960, 0x0d557, 0x0d4a0, 0x0da50, 0x05d55, 0x056a0, 0x0a6d0, 0x055d4, 0x052d0, 0x0a9b8,
  0x0a950, 0x0b4a0, 0x0b6a6, 0x0ad50, 0x055a0, 0x0aba4, 0x0a5b0, 0x052b0, 0x0b273, 0x06930, 0x07337,
  0x06aa0, 0x0ad50, 0x14b55, 0x04b60, 0x0a570, 0x054e4, 0x0d160, 0x0e968, 0x0d520, 0x0daa0, 0x16aa6,
  0x056d0, 0x04ae0, 0x0a9d4, 0x0a2d0, 0x0d150, 0x0f252, 0x0d520,
]

test "every month from 1929 to 2100 has its published number and length" {
  expect lunar.from_lunar(ordinary(1929, 1, 1), lunar.china).gregorian == on(1929, 2, 10)

  var differences = List<Text>()
  for index, packed in years {
    year = 1929 + index
    for month in 1..=12 {
      day = lunar.from_lunar(ordinary(year, month, 1), lunar.china)
      if day.month_length != 29 + ((packed >> (16 - month)) & 1) {
        expect day.uncertain.month_length
        differences.push("{year}-{month}")
      }

      if month == (packed & 15) {
        expect lunar.from_lunar(leap(year, month, 1), lunar.china).month_length
          == 29 + (packed >> 16)
      } else {
        expect lunar.from_lunar(leap(year, month, 1), lunar.china) fails :no_such_date
      }
    }
  }

  // The new moon between these two is within two minutes of midnight, so its day depends on whose
  // forecast of the earth's spin is used.
  expect differences == ["2097-6", "2097-7"]
}
