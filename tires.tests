// What the calls from C answer. Each rule is tested more closely beside its own module.

import ./src/helpers { answer, example_table, no_hint }
import ./src/tube_text

test "a tire is labeled, undecided or conflicting, by what all its markings mean" {
  (typed, expected) = each(
    ("700x28C", "28-622 labeled ETRTO 28-622"),
    ("26 x 1 3/8; 650A", "37-590 labeled ETRTO 37-590"),
    ("37-622 (28 x 1⅜ x 1 5/8 / 700x35C)", "37-622 labeled ETRTO 37-622"),
    ("26 x 1 3/8", "37-597 37-590 on [590, 597]"),
    ("26 x 1 3/8; 26 x 1 3/8", "37-597 37-590 on [590, 597]"),
    ("700x35C", "35-622 37-622 on [622]"),
    ("26 x 1.75; 26 x 1 3/4", "26 x 1.75 is 47-559, but 26 x 1 3/4 is 47-571"),
    (
      "28-622; 700x28C; 27 x 1 1/8",
      "28-622 is 28-622, but 700x28C is 28-622, but 27 x 1 1/8 is 28-630",
    ),
  )
  expect answer(:tire, typed) == expected
}

test "a marking that can't be used is never skipped" {
  table = example_table()
  expect identify(table, "37-590; S-6") fails :unreadable("S-6")
  expect identify(table, "700x28C; 28-662") fails :not_in_table(no_hint("28-662"))
  expect identify(table, each("", " ; ", "ETRTO")) fails :blank
}

test "a sidewall gets the verdict of its markings and codes" {
  (typed, expected) = each(
    ("Kenda 26 x 1 3/8 55 PSI", "37-597 37-590 on [590, 597]; Kenda; 55 PSI"),
    ("26 x 1 3/8; 35 psi", "37-597 37-590 on [590, 597]; 35 psi"),
    ("700x28C 200 psi", "28-622 labeled ETRTO 28-622; 200 psi"),
    ("26 x 1 3/8; 35", "37-590 labeled ETRTO 37-590"),
    ("26 x 1 3/8 E.A.3", "37-590 labeled ETRTO 37-590"),
    ("26 x 1 3/8 to fit Schwinn s6 rim", "37-597 labeled ETRTO 37-597; to; fit; Schwinn; rim"),
    ("26 x 1 1/4 S-6", "32-597 labeled ETRTO 32-597"),
    ("EA3", "32-590 37-590 on [590]"),
    ("26 x 1 3/4 S-7", "47-571 labeled ETRTO 47-571"),
    ("37-590 S-6", "37-590 is 37-590, but S-6 is 32-597 37-597"),
    ("EA3 EA1", "EA3 is 32-590 37-590, but EA1 is 32-597 37-597"),
    ("700 x 28 mm", "28-622 labeled ETRTO 28-622"),
    ("26 x 1.75 Kenda 26 x 1¾", "26 x 1.75 is 47-559, but 26 x 1¾ is 47-571; Kenda"),
  )
  expect answer(:sidewall, typed) == expected
}

test "a whole sidewall is read, with its words and pressures in order and as typed" {
  typed = "Schwalbe Marathon 37-622 (28 x 1.40 - 700x35C) Max. 6,0 bar/85 psi"
  expect answer(:sidewall, typed)
    == "37-622 labeled ETRTO 37-622; Schwalbe; Marathon; Max.; 6,0 bar; 85 psi"
  expect identify(example_table(), typed) fails :unreadable("Schwalbe Marathon")
  expect answer(:sidewall, "26 x 1 3/8 inflate 35 to 55psi (240-380 kPa)")
    == "37-597 37-590 on [590, 597]; inflate; 35 to 55psi; 240-380 kPa"
}

test "a sidewall with no marking is blank" {
  expect answer(
    :sidewall,
    each("", " ; ", "ETRTO", "Kenda 65 PSI", "Kenda (ISO) Sport"),
  ) fails :blank
}

test "a semicolon keeps a number apart from a word" {
  expect identify_sidewall(example_table(), "Kenda; 26").verdict == identify(example_table(), "26")
}

test "only a sidewall has words and codes" {
  expect identify(example_table(), "26 x 1 3/8; EA3") fails :unreadable("EA3")
  expect identify(example_table(), "Kenda 700x28C") fails :unreadable(_)
  expect tube_text.parse_all("Kenda 700x28-32C") is none
}
