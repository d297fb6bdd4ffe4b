test "a code is one of four letters and four hexadecimal digits" {
  text = each("P0301", "C0000", "BFFFF", "U9A0F")
  expect parse(text) is some(code) and code == text
}

test "lower-case digits name the same code" { expect parse("P0a1f") == parse("P0A1F") }

test "nothing else is a code" {
  expect parse(each("", "P", "P030", "P03011", "X0301", "p0301", "00301", "P030G")) is none
  expect parse(each("P+301", "P 301", " P0301", "P0301 ", "P03é", "Р030")) is none
}

test "a VIN has 17 digits and capitals" {
  expect Vin.of("1HGCM82633A004352") is not none
  expect Vin.of(each("", "1HGCM82633A00435", "1hgcm82633a004352", "1HGCM82633AO04352")) is none
}
