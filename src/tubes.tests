import ./helpers { example_table, spell }
import ./sizes { Millimeters }

fn fit(width: Millimeters, rim: Millimeters, tube: Str) -> Fit {
  table = example_table()
  fit_of(table, table.entry_for(TireSize { width, rim }), tube)
}

// The sizes for which the tube is suitable, and then in brackets those for which it's doubtful.
fn lists_in(table: SizeTable, tube: Str) -> Text {
  sizes = table.entries.map(entry => entry.size)
  if sizes.any(size => find_tubes(table, size, [tube]).unreadable.has(0)) { return "unreadable" }
  suitable = sizes.filter(size => find_tubes(table, size, [tube]).suitable.has(0))
  doubtful = sizes.filter(size => find_tubes(table, size, [tube]).doubtful.has(0))
  "{spell(suitable)} [{spell(doubtful)}]".trim()
}

fn lists_for(tube: Str) -> Text { lists_in(example_table(), tube) }

test "a metric range includes its ends, and needs no row in the table" {
  expect fit(each(28, 33, 47), each(622, 630, 635), "28/47-622/635") == :suitable
  expect fit(each(27, 48), 622, "28/47-622/635") == :unsuitable
  expect fit(32, each(621, 636), "28/47-622/635") == :unsuitable
}

test "a metric tube covers the rims between its ends, but an inch tube only its own diameters" {
  expect fit(47, 571, "47-559/622") == :suitable
  expect fit(54, each(559, 622), "26-29 x 2.1") == :suitable
  expect fit(54, 584, "26-29 x 2.1") == :unsuitable
}

test "a French range covers the sizes with a name in it" {
  expect fit(each(25, 28, 32), 622, each("700x25-32C", "700x25-32", "622x25-32")) == :suitable
  expect fit(each(23, 35), 622, each("700x25-32C", "622x25-32")) == :unsuitable
  expect fit(28, 622, each("700x25-32B", "650x25-32C", "622x25-32C")) == :unsuitable
}

test "a tube's letter only covers a name with that letter, and no letter covers any" {
  letters = ["", "A", "B", "C", "D"]
  (printed, listed) = (each(letters), each(letters))
  table = SizeTable.read("size,markings\n28-622,700x28{listed}")
  expect fit_of(table, table.entries[0], "700x25-32{printed}")
    == if printed == "" or printed == listed { :suitable } else { :unsuitable }
}

test "decimal and fractional ranges don't cover each other's tires" {
  expect fit(47, 559, "26 x 1.75-2.125") == :suitable
  expect fit(57, 559, "26 x 1.75-2.125") == :suitable
  expect fit(40, 559, "26 x 1.75-2.125") == :unsuitable
  expect fit(47, 571, "26 x 1.75-2.125") == :unsuitable
  expect fit(47, 571, "26 x 1 3/4") == :suitable
  expect fit(47, 559, "26 x 1 3/4") == :unsuitable
}

test "two decimal widths with an x between them, the smaller first, are a range" {
  tube = "26 x 1.75 x 2.125"
  for width in [47, 50, 54, 57] { expect fit(width, 559, tube) == :suitable }
  for (width, rim) in [(40, 559), (47, 571), (50, 584)] {
    expect fit(width, rim, tube) == :unsuitable
  }

  for (width, rim) in [(54, 584), (54, 622), (57, 622)] {
    expect fit(width, rim, "27.5/29 x 2.1 x 2.4") == :suitable
  }
}

test "however its ends are joined, a decimal range suits the decimals in it and no fraction" {
  decimals = ["1.25", "1.375", "1.5", "1.75", "2.25"]
  fractions = ["1 1/4", "1 3/8", "1 1/2", "1 3/4", "2 1/4"]
  rows = List.filled_by(5, at => "{30 + at}-559,26 x {decimals[at]}")
    + List.filled_by(5, at => "{30 + at}-571,26 x {fractions[at]}")
  table = SizeTable.read("size,markings\n" + rows.join("\n"))

  joint = each("-", " – ", "/", "x", " X ", "*")
  for low in 0..5 {
    for high in low + 1..5 {
      tube = "26 x {decimals[low]}{joint}{decimals[high]}"
      for at, tire in table.entries {
        expect fit_of(table, tire, tube) == if low <= at <= high { :suitable } else { :unsuitable }
      }
    }
  }
}

test "two widths with an x between them suit one size, unless they're rising decimals" {
  expect fit(47, 559, "26 x 1.75 x 2") == :suitable
  expect fit(50, 559, "26 x 1.75 x 2") == :unsuitable
  expect fit(each(47, 50), 559, "26 x 2.125 x 1.75") == :unsuitable
  expect fit(28, 622, "28 x 1 1/8 x 1 5/8") == :suitable
  expect fit(32, 622, "28 x 1 1/8 x 1 5/8") == :unsuitable
}

test "a tube with a repeated width only suits a name that repeats it" {
  expect lists_for("28 x 1 5/8 x 1 5/8") == "[]"
  expect lists_for("28 x 1 3/4 x 1 5/8") == "47-622 []"
  expect lists_for("28 x 1 5/8") == "[28-622 32-622 37-622 40-622 47-622]"

  table = SizeTable.read("size,markings\n47-622,28 x 1 5/8 x 1 3/4\n44-622,28 x 1 5/8 x 1 5/8")
  expect lists_in(table, "28 x 1 5/8 x 1 5/8") == "44-622 []"
}

test "a misspelled fraction isn't taken for a decimal range" {
  expect fit(47, 507, each("24 x 1,3/8", "24 x 1.3 / 8")) == :unreadable
  expect fit(40, 622, "28 x 1,5/8 x 1 3/8") == :unreadable
}

test "a range that begins like a fraction isn't cut at its decimal comma" {
  expect lists_for(each("26 x 3/4,8 / 100-559", "26 x 3/4,8/100-559")) == "[]"
  expect lists_for("26 x 2.1/2,125") == "54-559 57-559 []"
  expect lists_for("26 x 1/2,125") == lists_for("26 x 1/2.125")
}

test "a comma after a real fraction divides markings" {
  expect lists_for(each("28 x 7/8,23-622", "28 x 7/8,700x23C")) == "23-622 []"
  expect lists_for("26 x 1 1/2,40/47-584") == "40-584 []"
  expect lists_for("28 x 7/8, 18/25-622") == "23-622 25-622 []"
}

test "a comma divides markings if a dash follows its next number, even inside a mixed number" {
  expect lists_for("26 x 2.1/2,25-559") == "25-559 []"
  expect lists_for("26 x 7/8,1-3/4/3/4 x 1") == "23-571 []"
}

test "a semicolon mends a tube whose comma could be a point" {
  expect lists_for("26 x 1-1/2,40/44/47-584") == "unreadable"
  expect lists_for("26 x 1-1/2;40/44/47-584") == "40-584 []"
}

test "a French diameter after a rim makes a range of rims" {
  expect lists_for("37-590/650") == "37-622 37-642 37-597 37-590 []"
}

test "a range is divided at a slash whose next number has an x or a dash after it" {
  expect lists_for("700x28/47-622/635") == "47-622 []"
  expect lists_for("26 x 1.75/2.125 x 2") == "47-559 []"
}

test "a tube that's read as a size that the table lacks is in no list" {
  expect lists_for(each("26 x 1 1/4 x 1 3/8", "18-23 x 700")) == "[]"
}

test "a rim's diameter isn't taken for a width" {
  expect fit(47, 622, each("700x23C-622", "700x23C/622")) == :unreadable
  expect fit(40, 635, "23/622-635") == :unreadable
  expect fit(28, 622, "700x28-47C (622-635)") == :unreadable
}

test "a valve's length isn't taken for a width" {
  tube = each(
    "700x18-25C/60mm",
    "700x18-25C - 60mm",
    "700x25C/48mm",
    "700x18/25C-48",
    "700C x 18-25/60",
    "700x25/28/32",
  )
  expect fit(each(25, 47), 622, tube) == :unreadable
}

test "a French range that ends with its letter, or has two bare widths, has no valve" {
  tube = each("700x25-32C", "700x25C/32C", "700x25/28/32C", "700C x 25-32", "700x25C-32C/28 x 1.10")
  expect fit(28, 622, tube) == :suitable
  expect fit(35, 622, tube) == :unsuitable
}

test "a valve's length that can't be told from a range is read as one" {
  expect fit(47, 622, "700C x 25/48mm") == :suitable
}

test "a range after a slash doesn't lose its first number to the marking before it" {
  expect fit(28, 622, "700x28C / 28/47-622/635") == :unreadable
  expect fit(28, 622, "700x25C / 28/29 x 2.1") == :unreadable
}

test "a tube that could be for another rim is doubtful until another marking settles it" {
  expect fit(37, each(590, 597), "26 x 1 3/8") == :doubtful
  expect fit(40, each(622, 635), "700x38-40") == :doubtful
  expect fit(37, 590, "26 x 1 3/8; 650x35A") == :suitable
  expect fit(37, 597, "26 x 1 3/8; 650x35A") == :doubtful
  expect fit(28, 451, "20 x 1 1/8; 28-451") == :suitable
  expect fit(28, 406, "20 x 1 1/8; 28-451") == :unsuitable
}

test "a tube is doubtful even if it has just one of the two widths of a tire on another rim" {
  expect fit(37, each(622, 642), "28 x 1 3/8") == :doubtful
}

test "a tube's markings are alternatives" {
  expect fit(32, each(622, 630), "700x28-32C; 27 x 1 1/8-1 1/4") == :suitable
  expect fit(54, each(584, 622), "27.5/29 x 2.1-2.4") == :suitable
}

test "a wide tube isn't called suitable for a narrow tire by the tire's other number" {
  expect fit(47, 622, "28 x 1 5/8-1 3/4") == :suitable
  expect fit(28, 622, "28 x 1 5/8-1 3/4") == :doubtful
  expect fit(28, 622, "28 x 1 1/8 x 1 5/8") == :suitable
  expect fit(47, 622, "28 x 1 1/8 x 1 5/8") == :unsuitable
}

test "an unreadable tube is reported, and doesn't hide the others" {
  stock: List<[u8]> = ["700x28C", "32/37-590", "the blue box", "26 x 1 3/8", "", "650x35A"]
  expect find_tubes(example_table(), TireSize { width: 37, rim: 590 }, stock)
    == Tubes { suitable: [1, 5], doubtful: [3], unreadable: [2, 4] }
}

expect find_tubes(example_table(), TireSize { width: 37, rim: 590 }, []) == Tubes {}
