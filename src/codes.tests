test "case, dots and dashes don't count" {
  expect Code.read("EA3") is not none
  expect Code.read(each("ea3", "E.A.3", "E.A.3.", "Ea-3", "EA–3", "-EA3")) == Code.read("EA3")
}

test "any other difference makes another code" {
  spellings = ["EA3", "EA1", "E3A", "E3", "E03", "E30", "EA30", "FA3", "EO3", "ZZZZZ9"]
  expect Set.of(spellings.filter_map(spelling => Code.read(spelling))).size == spellings.size
}

test "a code begins with a letter other than A to D or X" {
  first = each("abcdefghijklmnopqrstuvwxyzABCDEFGHIJKLMNOPQRSTUVWXYZ0123456789".char_list())
  expect (Code.read("{first}3") is none) == "abcdxABCDX0123456789".contains("{first}")
}

test "a code has two to six letters and digits, and one is a digit" {
  expect Code.read(each("S6", "S-6", "K12345", "K.1.2.3.4.5", "E3ABCD")) is not none
  expect Code.read(each("", "-", "S", "S-", "EA", "K123456", "Schwinn", "EA 3", "S/6", "É3"))
    is none
}
