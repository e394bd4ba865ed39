test "a code always has six digits" {
  expect Code { number: 0 }.digits() == "000000" and Code { number: 4_207 }.digits() == "004207"
  expect Code { number: 999_999 }.digits() == "999999"
}

test "a code may be typed in any spacing, and in no other way" {
  code = Code { number: 4_207 }
  for typed in ["004207", "004 207", " 0 0 4 2 0 7 ", "004\u{a0}207\n", "00\t42\u{200b}07"] {
    expect code.is_typed_as(typed)
  }

  for typed in ["", " ", "4207", "0004207", "004208", "00420", "0042070", "+04207", "004-207"] {
    expect not code.is_typed_as(typed)
  }
}

test "the spare is only used in place of the find's last code" {
  drawn = Draw { first: Code { number: 1 }, spare: Code { number: 2 } }
  expect [none, some(drawn.first), some(drawn.spare)].map(last => drawn.code_after(last).number)
    == [1, 2, 1]
}

test "codes are drawn from the whole range" {
  codes = List.filled_by(300, _ => draw().first.digits())
  for place in 0..6 { expect Set.of(codes.map(it => it[place])).size == 10 }
}
