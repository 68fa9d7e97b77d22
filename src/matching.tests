import ./helpers { example_table, spell }
import ./phrases
import ./tokens { Letter }

fn sizes_for(text: Str) -> Text {
  parsed = phrases.split(text)
    .map(phrase => markings.parse(phrase.tokens) else panic("each case is readable"))
  spell(possible_sizes(example_table(), parsed))
}

test "widths of equal value in different notations mean different rims" {
  expect sizes_for("26 x 1.75") == "47-559" and sizes_for("26 x 1 3/4") == "47-571"
  expect sizes_for("26 x 1.5") == "40-559" and sizes_for("26 x 1 1/2") == "40-584"
  expect sizes_for("20 x 1.75") == "47-406" and sizes_for("20 x 1 3/4") == "47-419"
  expect sizes_for("26 x 1.0") == "25-559" and sizes_for("26 x 1") == "25-571 25-559"
}

test "a width isn't matched in another notation, even if the table has no other" {
  expect sizes_for(each("26 x 1.375", "27 x 1.25", "24 x 1 3/4", "27 x 1.0", "27.5 x 2")) == ""
}

test sizes_for {
  "28-622"             => "28-622"
  "622x28"             => "28-622"
  "28-700"             => ""
  "700x28C"            => "28-622"
  "622x28C"            => ""
  "700x28B"            => ""
  "700x38"             => "40-635 40-622"
  "700x35C"            => "35-622 37-622"
  "700x35C; 35-?"      => "35-622"
  "650A"               => "32-590 37-590"
  "27"                 => "25-630 28-630 32-630"
  "23"                 => "23-622 23-571"
  "27mm"               => ""
  "28; 630"            => "28-630"
  `28"; 630`           => ""
  "23mm"               => "23-622 23-571"
  "12.5 x 2 1/4"       => "62-203"
  "26 x 1 3/8"         => "37-597 37-590"
  "26 x 1 3/8; 650A"   => "37-590"
  "? x 1 3/8; 597"     => "37-597"
  "26 x 1 3/8; ?-559"  => ""
  "28 x 1 3/8"         => "37-622 37-642"
  "28 x 1 3/8 x 1 5/8" => "37-622"
  "28 x 1 5/8 x 1.375" => ""
}

test "a letter only matches a name with that letter, and no letter matches any" {
  letters: List<Letter?> = [none, :a, :b, :c, :d]
  (typed, listed) = (each(letters), each(letters))
  entry = Entry {
    size: TireSize { width: 28, rim: 622 },
    french_names: [FrenchName { diameter: 700, width: 28, letter: listed }],
  }

  expect can_mean(
    example_table(),
    :french(French { diameter: 700, width: 28, letter: typed }),
    entry,
  ) == (typed is none or typed == listed)
}
