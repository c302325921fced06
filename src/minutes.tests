import ./samples { span }

test "a minute is read with any offset, and written in UTC" {
  minute = json.decode<Minute>(`"2027-03-28T02:30:00+01:00"`)
  expect json.encode(minute) == `"2027-03-28T01:30:00.000Z"`
}

test "a time with seconds, or before 1970, is refused" {
  text = each("2027-03-01T09:00:01Z", "2027-03-01T09:00:00.000001Z", "1969-12-31T23:59:00Z")
  expect json.try_decode<Minute>(json.quote(text)) is none
}

expect gaps([], span(0, 60)) == [span(0, 60)]
expect gaps([span(30, 90), span(-5, 30)], span(0, 60)).is_empty()

expect gaps([span(40, 50), span(10, 20), span(15, 30)], span(0, 60))
  == [span(0, 10), span(30, 40), span(50, 60)]
