import ./tube_text { parse_all }

// Ranges that have what looks like a fraction before a decimal mark, which is a # here.
const lookalikes: List<Text> = [
  "26 x 3/4#8",
  "26x1/2#125",
  "26 x 2.1/2#25",
  "26 x 2,1/2#25",
  "26 x 1-3/4#0",
  `26" x 1/4#5"`,
  "26/29 x 1/2#1/2#125",
  "26 x 1/2#125/3/4#8",
  "26 x 1/2#2/3",
  "24/26/28 x 3/4#8",
]

// Markings that have no such mark, and begin in each way that one can.
const neighbors: List<Text> = [
  "100-559", "100/120-559", "47/54/57-559", "47mm/57mm-559", "559 x 100", "650B x 50", "26 x 4.8",
  "26/29 x 2", "27.5/29 x 2", "26 x 1 1/2",
]

test "a decimal comma gives the same markings as a point, whatever is on either side" {
  (range, joint) = (each(lookalikes), each("/", " / ", " ", "; ", "\n"))
  for other in neighbors + lookalikes {
    for shape in [
      "{range}",
      "{range}{joint}{other}",
      "{other}{joint}{range}",
      "{range}{joint}{other}{joint}{range}",
    ] {
      expect parse_all(shape.replace("#", ",")) == parse_all(shape.replace("#", "."))
    }
  }
}

test "a comma that can't be a point divides markings, even on a tube with one that is" {
  first = each("26 x 1 1/2", "28 x 1 5/8 x 1 3/8", "26 x 1-1 3/4", "26 x 1⅜", "27 x 15/16")
  for second in neighbors + lookalikes {
    for shape in ["W", "26 x 3/4#8/100-559 W", "26 x 1/2#125/W", "W 26 x 3/4#8/100-559"] {
      typed = shape.replace("W", "{first},{second}").replace("#", ",")
      meant = shape.replace("W", "{first};{second}").replace("#", ".")
      expect parse_all(meant) is some(found) and parse_all(typed) == found
    }
  }
}

test "a comma divides markings if an x, a dash or a letter comes after its next number" {
  first = each("28 x 7/8", "28 x 3/4", "26 x 1.1/2", "26 x 1-1/2")
  second = each(
    "23-622",
    "23 – 622",
    "23mm-622",
    "18-25 x 622",
    "700x23C",
    "700C x 23",
    "28 x 3.0",
    `28" × 9.5`,
    "27.5 x 2",
    "27,5 x 2",
    "26-29 x 2.1",
    "12 1/2 x 2 1/4",
  )
  expect parse_all("{first};{second}") is some(found) and parse_all("{first},{second}") == found
}

test "a dividing comma may come straight after a decimal that has one" {
  second = each("100-559", "100/120-559", "559x100", "26 x 4")
  expect parse_all("26 x 3/4.8; {second}") is some(found)
    and parse_all("26 x 3/4,8,{second}") == found
}

test "a comma divides markings before a number and a dash, even if a point would be readable" {
  expect parse_all("15/16.5-20 x 2")?.size == 3
  expect parse_all("15/16,5-20 x 2") is none
}

test "a range of widths with a slash and then a dash is unreadable, with commas or with points" {
  expect parse_all(each("26 x 1/2#25-2#5", "26 x 1/2#25-3/4#8").replace("#", each(",", ".")))
    is none
}

test "a comma before a range of metric widths is a point if a tube could be read that way" {
  expect parse_all("28 x 7/8,18/25-622") == parse_all("28 x 7/8.18; 25-622")
}

test "a comma before three metric widths only divides markings if a point would be too wide" {
  expect parse_all("28 x 7/8,18/23/25-622") == parse_all("28 x 7/8; 18/23/25-622")
  expect parse_all("28 x 3/4,18/23/25-622") is none
}

expect widest_tire_in_inches == 6
