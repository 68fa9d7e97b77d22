fn phrase_texts(text: Str) -> List<Text> { split(text).map(phrase => phrase.text) }

test phrase_texts {
  " ; () "                        => []
  "26 x 1 3/8"                    => ["26 x 1 3/8"]
  "28-622 (700x28C)"              => ["28-622", "700x28C"]
  "26; 650A,37-590\r\n35mm"       => ["26", "650A", "37-590", "35mm"]
  "26 x 1 3/8 37-590 650 A ?-590" => ["26 x 1 3/8", "37-590", "650 A", "?-590"]
  "700C ETRTO: 28-622 iso"        => ["700C", "28-622"]
  "28-622 / 700x28C"              => ["28-622", "700x28C"]
  "47-559,26 x 1,75"              => ["47-559", "26 x 1,75"]
  "26 x 2, 50-559 26 x 1, 650C"   => ["26 x 2", "50-559", "26 x 1", "650C"]
  `26 x 2, 27.5"`                 => ["26 x 2", `27.5"`]
  "28 x 1, 50 x 1,75"             => ["28 x 1", "50 x 1,75"]
  "26 x 1; 571"                   => ["26 x 1", "571"]
  "47-305/16 x 1.75"              => ["47-305", "16 x 1.75"]
  "700x25/32C 25/32-622/630"      => ["700x25/32C", "25/32-622/630"]
  "27.5/29 x 1.75 / 2.125"        => ["27.5/29 x 1.75 / 2.125"]
  "700x28C 10/16-622"             => ["700x28C", "10/16-622"]
  "28 622"                        => ["28 622"]
  "26 x 1 3/9"                    => ["26 x 1 3/9"]
  "25 32-622"                     => ["25 32-622"]
  "26 x 1 75"                     => ["26 x 1 75"]
  "700x2?C"                       => ["700x2?C"]
  "26 x 1 3/8 S-6"                => ["26 x 1 3/8 S-6"]
}

test "a range or a mistyped marking isn't cut into markings that could each be believed" {
  text = each(
    "28/47 - 622/635",
    "700x25 / 32C",
    "20/25 32-622",
    "26 x 1 1/3",
    "26 x 1 9/8",
    "700C28-622",
    "700x28/C-622",
  )
  expect phrase_texts(text) == [text]
}

test "a space or a slash divides full markings, whatever kind of number the second begins with" {
  (divider, second) = (each(" ", "/", " / ", " ISO: "), each("47-559", "28mm-622", "27.5 x 2"))
  expect phrase_texts("700x28C{divider}{second}") == ["700x28C", second]
}

test "a slash after a range divides it from a marking that its last number can't begin" {
  (first, divider, second) = each(
    ("28/47-622/635", "/", "700x28C"),
    ("700x25/32", "/", "700x35C"),
    ("700x25/32", "/", "32-622"),
    ("700x25/32", "/", "27.5 x 1.25"),
    ("26 x 1.5/2", "/", "47-559"),
    ("700x18/25", " / ", "27 x 1"),
  )
  expect phrase_texts("{first}{divider}{second}") == [first, second]
}
