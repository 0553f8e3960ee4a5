test "a name is plain text with nothing around it" {
  expect is_name(each("KNM-ER 1470", "Gómez", "x"))
  expect not is_name(each("", " ", " ada", "ada ", "ada\u{a0}", "a\nb", "a\u{1b}[2Jb"))
}

test "a mass is printed without trailing zeros" {
  expect milligrams(120) == "120 mg"
  expect milligrams(0.25) == "0.25 mg"
  expect milligrams(0) == "0 mg"
}
