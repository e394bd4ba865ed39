import ./park { march }

test "a code always has six digits" {
  expect Code { number: 0 }.digits() == "000000" and Code { number: 4_207 }.digits() == "004207"
  expect Code { number: 999_999 }.digits() == "999999"
}

test "a code may be typed in any spacing, and in no other way" {
  code = Code { number: 4_207 }
  for typed in ["004207", "004 207", " 0 0 4 2 0 7 ", "004\u{a0}207\n", "00\t42\u{200b}07"] {
    expect code.is_typed_as(typed)
  }

  for typed in ["", " ", "4207", "0004207", "004208", "00420", "0042070", "+04207", "004-207"] {
    expect not code.is_typed_as(typed)
  }
}

test "the spare is only used in place of the find's last code" {
  drawn = Draw { first: Code { number: 1 }, spare: Code { number: 2 } }
  expect [none, some(drawn.first), some(drawn.spare)].map(last => drawn.code_after(last).number)
    == [1, 2, 1]
}

test "codes are drawn from the whole range" {
  codes = List.filled_by(300, _ => draw().first.digits())
  for place in 0..6 { expect Set.of(codes.map(it => it[place])).size == 10 }
}

test "the deadline is the 14th day after the day of approval, in UTC" {
  for (approved_at, last_day) in [
    ("2027-03-01T00:00:00Z", "2027-03-15"),
    ("2027-03-01T23:59:59.999Z", "2027-03-15"),
    ("2027-03-01T17:00:00-08:00", "2027-03-16"),
    ("2028-02-20T09:00:00Z", "2028-03-05"),
    ("2099-12-25T09:00:00Z", "2100-01-08"),
  ] {
    expect time.parse(approved_at).map(deadline_after) == time.Date.parse(last_day)
  }
}

test "a day has ended everywhere at noon UTC on the next" {
  noon = march(16).start_of_day() + 12h
  expect has_ended_everywhere(march(15), noon) and not has_ended_everywhere(march(15), noon - 1ms)
}
