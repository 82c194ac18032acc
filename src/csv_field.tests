fn values_in(line: [u8]) -> List<List<u8>>? { (try split(line)).map(field => unquote(field)) }

fn texts_in(line: Str) -> List<Text>? { (try values_in(line)).map(value => value.utf8_lossy()) }

fn written(value: [u8]) -> List<u8> {
  var text = List<u8>()
  write(edit text, value)
  text
}

test "fields, worked by hand" {
  expect texts_in(`a, b ,,#c,`) == ["a", " b ", "", "#c", ""]
  expect texts_in(`"1, Mill Lane","""The Forge""","",""""`)
    == ["1, Mill Lane", `"The Forge"`, "", `"`]
  expect texts_in(`12" main,a""b, "c,d"`) == [`12" main`, `a""b`, ` "c`, `d"`]
  expect texts_in(`"a"",b"`) == [`a",b`]
}

test "a quoted field has to close just before a comma or the line's end" {
  expect texts_in(each(`"`, `"a`, `"a""`, `"""`, `"a"b`, `"a" ,b`, `a,"b,c`, `""a""`)) is none
}

test "a value is quoted only if it has a comma or a quote" {
  expect written(" #007 É ") == " #007 É ".bytes
  expect written("a,b") == `"a,b"`.bytes
  expect written(`12" bore`) == `"12"" bore"`.bytes
}

table Symbol | byte: u8 {
  quote      | '"'
  comma      | ','
  space      | ' '
  letter     | 'a'
  not_utf8   | 0xff
}

test "what's written is read back" (first: List<Symbol>, rest: List<List<Symbol>>) {
  values = ([first] + rest).map(symbols => symbols.map(symbol => symbol.byte))
  expect values_in(values.map(value => written(value)).join(",")) == values
}

test "coordinates, worked by hand" {
  expect parse_coordinate(each("10.5", "10.50", "+010.500000000")) == 10_500_000_000
  expect parse_coordinate(each("0", "-0", "+0.0")) == 0
  expect parse_coordinate("-0.000000001") == -1
  expect parse_coordinate("-1.25") == -1_250_000_000
  expect parse_coordinate("999999999.999999999") == rectangle.max_coordinate
  expect parse_coordinate("-999999999.999999999") == -rectangle.max_coordinate
}

test "nothing else is a coordinate" {
  wrong =
    each("", "-", "+", ".", "1.", ".5", "-.5", "+-1", "--1", "1.-5", "1.+5", "1.2.3", "1e3", " 1")
  expect parse_coordinate(wrong) is none
  expect parse_coordinate(each("1 ", "1,5", "1_0", "1000000000", "0000000001", "1.0000000000"))
    is none
}

test "any coordinate is read exactly, with any number of places" (number: Coordinate) {
  sign = if number < 0 { "-" } else { "" }
  digits = number.abs().zero_pad(18)
  for places in 1..=9 {
    unit = Int(10).pow(9 - places)
    expect parse_coordinate("{sign}{digits[..9]}.{digits[9..9 + places]}") == number / unit * unit
  }
}
