import ./helpers { example_table, spell }

// The sizes for which the tube is suitable, and then in brackets those for which it's doubtful.
fn lists_for(tube: Str, table: SizeTable = example_table()) -> Text {
  sizes = table.entries.map(entry => entry.size)
  unreadable = sizes.filter(size => find_tubes(table, size, [tube]).unreadable.has(0))
  if unreadable == sizes { return "unreadable" }
  expect unreadable.is_empty()

  suitable = sizes.filter(size => find_tubes(table, size, [tube]).suitable.has(0))
  doubtful = sizes.filter(size => find_tubes(table, size, [tube]).doubtful.has(0))
  "{spell(suitable)} [{spell(doubtful)}]".trim()
}

test "a metric range includes its ends, and needs no row in the table" {
  (width, rim) = (each(27, 28, 32, 33, 47, 48), each(621, 622, 630, 635, 636))
  expect find_tubes(example_table(), TireSize { width, rim }, ["28/47-622/635"])
    == if 28 <= width <= 47 and 622 <= rim <= 635 { Tubes { suitable: [0] } } else { Tubes {} }
}

test "a metric tube covers the rims between its ends, but an inch tube only its own diameters" {
  expect lists_for("47-559/622") == "47-622 47-571 47-559 []"
  expect lists_for("26-29 x 2.1") == "54-622 54-559 []"
}

test "a French range covers the sizes with a name in it" {
  expect lists_for(each("700x25-32C", "700x25-32", "622x25-32")) == "25-622 28-622 32-622 []"
  expect lists_for(each("700x25-32B", "622x25-32C")) == "[]"
  expect lists_for("650x25-32C") == "25-571 []"
}

test "a tube's letter only covers a name with that letter, and no letter covers any" {
  letters = ["", "A", "B", "C", "D"]
  (printed, listed) = (each(letters), each(letters))
  table = SizeTable.read("size,markings\n28-622,700x28{listed}")
  expect lists_for("700x25-32{printed}", table)
    == if printed == "" or printed == listed { "28-622 []" } else { "[]" }
}

test "decimal and fractional ranges don't cover each other's tires" {
  expect lists_for("26 x 1.75-2.125") == "47-559 50-559 54-559 57-559 []"
  expect lists_for("26 x 1 3/4") == "47-571 []"
}

test "two decimal widths with an x between them, the smaller first, are a range" {
  expect lists_for("26 x 1.75 x 2.125") == "47-559 50-559 54-559 57-559 []"
  expect lists_for("27.5/29 x 2.1 x 2.4") == "54-622 57-622 54-584 []"
}

test "however its ends are joined, a decimal range suits the decimals in it and no fraction" {
  decimals = ["1.25", "1.375", "1.5", "1.75", "2.25"]
  fractions = ["1 1/4", "1 3/8", "1 1/2", "1 3/4", "2 1/4"]
  rows = List.filled_by(5, at => "{30 + at}-559,26 x {decimals[at]}")
    + List.filled_by(5, at => "{30 + at}-571,26 x {fractions[at]}")
  table = SizeTable.read("size,markings\n" + rows.join("\n"))

  joint = each("-", " – ", "/", "x", " X ", "*")
  for low in 0..5 {
    for high in low + 1..5 {
      tube = "26 x {decimals[low]}{joint}{decimals[high]}"
      within = table.entries[low..high + 1].map(entry => entry.size)
      expect lists_for(tube, table) == "{spell(within)} []"
    }
  }
}

test "two widths with an x between them suit one size, unless they're rising decimals" {
  expect lists_for("26 x 1.75 x 2") == "47-559 []"
  expect lists_for("26 x 2.125 x 1.75") == "[]"
  expect lists_for("28 x 1 1/8 x 1 5/8") == "28-622 []"
}

test "a tube with a repeated width only suits a name that repeats it" {
  expect lists_for("28 x 1 5/8 x 1 5/8") == "[]"
  expect lists_for("28 x 1 3/4 x 1 5/8") == "47-622 []"
  expect lists_for("28 x 1 5/8") == "[28-622 32-622 37-622 40-622 47-622]"

  table = SizeTable.read("size,markings\n47-622,28 x 1 5/8 x 1 3/4\n44-622,28 x 1 5/8 x 1 5/8")
  expect lists_for("28 x 1 5/8 x 1 5/8", table) == "44-622 []"
}

test "a misspelled fraction isn't taken for a decimal range" {
  expect lists_for(each("24 x 1,3/8", "24 x 1.3 / 8", "28 x 1,5/8 x 1 3/8")) == "unreadable"
}

test "a range that begins like a fraction isn't cut at its decimal comma" {
  expect lists_for(each("26 x 3/4,8 / 100-559", "26 x 3/4,8/100-559")) == "[]"
  expect lists_for("26 x 2.1/2,125") == "54-559 57-559 []"
  expect lists_for("26 x 1/2,125") == lists_for("26 x 1/2.125")
}

test "a comma after a real fraction divides markings" {
  expect lists_for(each("28 x 7/8,23-622", "28 x 7/8,700x23C")) == "23-622 []"
  expect lists_for("26 x 1 1/2,40/47-584") == "40-584 []"
  expect lists_for("28 x 7/8, 18/25-622") == "23-622 25-622 []"
}

test "a comma divides markings if a dash follows its next number, even inside a mixed number" {
  expect lists_for("26 x 2.1/2,25-559") == "25-559 []"
  expect lists_for("26 x 7/8,1-3/4/3/4 x 1") == "23-571 []"
}

test "a semicolon mends a tube whose comma could be a point" {
  expect lists_for("26 x 1-1/2,40/44/47-584") == "unreadable"
  expect lists_for("26 x 1-1/2;40/44/47-584") == "40-584 []"
}

test "a French diameter after a rim makes a range of rims" {
  expect lists_for("37-590/650") == "37-622 37-642 37-597 37-590 []"
}

test "a range is divided at a slash whose next number has an x or a dash after it" {
  expect lists_for("700x28/47-622/635") == "47-622 []"
  expect lists_for("26 x 1.75/2.125 x 2") == "47-559 []"
}

test "a tube that's read as a size that the table lacks is in no list" {
  expect lists_for(each("26 x 1 1/4 x 1 3/8", "18-23 x 700")) == "[]"
}

test "a rim's diameter isn't taken for a width" {
  expect lists_for(each("700x23C-622", "700x23C/622", "23/622-635", "700x28-47C (622-635)"))
    == "unreadable"
}

test "a valve's length isn't taken for a width" {
  tube = each(
    "700x18-25C/60mm",
    "700x18-25C - 60mm",
    "700x25C/48mm",
    "700x18/25C-48",
    "700C x 18-25/60",
    "700x25/28/32",
  )
  expect lists_for(tube) == "unreadable"
}

test "a French range that ends with its letter, or has two bare widths, has no valve" {
  tube = each("700x25-32C", "700x25C/32C", "700x25/28/32C", "700C x 25-32", "700x25C-32C/28 x 1.10")
  expect lists_for(tube) == "25-622 28-622 32-622 []"
}

test "a valve's length that can't be told from a range is read as one" {
  expect lists_for("700C x 25/48mm") == "25-622 28-622 32-622 35-622 37-622 40-622 47-622 []"
}

test "a range after a slash doesn't lose its first number to the marking before it" {
  expect lists_for(each("700x28C / 28/47-622/635", "700x25C / 28/29 x 2.1")) == "unreadable"
}

test "a tube that could be for another rim is doubtful until another marking settles it" {
  expect lists_for("26 x 1 3/8") == "[37-597 37-590]"
  expect lists_for("700x38-40") == "[40-635 40-622]"
  expect lists_for("26 x 1 3/8; 650x35A") == "37-590 [37-597]"
  expect lists_for("20 x 1 1/8; 28-451") == "28-451 []"
}

test "a tube is doubtful even if it has just one of the two widths of a tire on another rim" {
  expect lists_for("28 x 1 3/8") == "[37-622 37-642]"
}

test "a tube's markings are alternatives" {
  expect lists_for("700x28-32C; 27 x 1 1/8-1 1/4") == "28-630 32-630 28-622 32-622 []"
  expect lists_for("27.5/29 x 2.1-2.4") == "54-622 57-622 54-584 []"
}

test "a wide tube isn't called suitable for a narrow tire by the tire's other number" {
  expect lists_for("28 x 1 5/8-1 3/4") == "47-622 [28-622 32-622 37-622 40-622]"
  expect lists_for("28 x 1 1/8 x 1 5/8") == "28-622 []"
}

test "an unreadable tube is reported, and doesn't hide the others" {
  stock: List<[u8]> = ["700x28C", "32/37-590", "the blue box", "26 x 1 3/8", "", "650x35A"]
  expect find_tubes(example_table(), TireSize { width: 37, rim: 590 }, stock)
    == Tubes { suitable: [1, 5], doubtful: [3], unreadable: [2, 4] }
}

expect find_tubes(example_table(), TireSize { width: 37, rim: 590 }, []) == Tubes {}
