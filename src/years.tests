const today = time.Date { year: 2027, month: 1, day: 8 }

test "a birth is a year or a range of years" {
  expect from_birth("1988", today) == Years { first: 1988, last: 1988 }
  expect from_birth("1985 - 1990", today) == Years { first: 1985, last: 1990 }
  expect from_birth("1896-2027", today) == Years { first: 1896, last: 2027 }
  expect from_birth(each("", "88", "1895", "2028", "1990-1985", "1988-03-14"), today) is none
}

test "an age allows for a birthday that's still to come" {
  expect from_age("35", today) == Years { first: 1991, last: 1992 }
  expect from_age("30-40", today) == Years { first: 1986, last: 1997 }
  expect from_age("0-130", today) == Years { first: 1896, last: 2027 }
  expect from_age(each("", "-1", "131", "31-30", "30-", "old", "9".repeat(30)), today) is none
}
