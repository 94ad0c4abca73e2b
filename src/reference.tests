import ./fixtures { cement, reference_json }

fn parse(line: Str) -> Reading? { cement.parse_reading(line.words().list()) }

test "a reading has each component once, in any order" {
  expect parse("CaO=64.25 SiO2=-0.1") == [64.25, -0.1]
  expect parse("SiO2=21 CaO=64") == [64, 21]
  expect parse(each("", "CaO=64", "CaO=64 CaO=64", "CaO=64 MgO=1", "CaO=64 SiO2=21 MgO=1")) is none
}

test "an amount is refused, and never rounded or clamped, if it doesn't fit" {
  amount = each("", "NaN", "1=2", "0.0000001", "1000000.000001", "-99999999999999999999999")
  expect parse("CaO={amount} SiO2=21") is none
}

test "a reading is written as it was read" (lime: Amount, silica: Amount) {
  expect parse(cement.format_reading([lime, silica])) == [lime, silica]
}

expect cement.format_reading([64.25, 20]) == "CaO=64.25 SiO2=20"

test "a reference needs components with different names and some scatter" {
  expect json.decode_strict<Reference>(reference_json) == cement

  spoiled = each(
    `{"name": "ref", "components": []}`,
    reference_json.replace("SiO2", "CaO"),
    reference_json.replace("0.5", "0"),
    reference_json.replace("SiO2", "Si O2"),
  )
  expect json.decode_strict<Reference>(spoiled) fails json.Error { .. }
}
