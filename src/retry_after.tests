fn pause_for(headers: [(Str, Str)]) -> Duration? {
  now = time.parse("2027-03-01T09:00:00Z") else panic("this is a valid time")
  requested_pause(web.Headers.of(headers), now, period: 1s)
}

test "Retry-After is seconds or a date, however far off" {
  expect pause_for([]) is none
  expect pause_for([("Retry-After", "30")]) == 30s
  expect pause_for([("retry-after", "172800")]) == 48h
  expect pause_for([("retry-after", "99999999999999999999999")]) is some(long) and long > 8760h
  expect pause_for([("retry-after", "5"), ("retry-after", "50")]) == 50s
  expect pause_for([("retry-after", "Mon, 01 Mar 2027 09:02:00 GMT")]) == 2m
}

fn pause_for_value(value: Str) -> Duration? { pause_for([("retry-after", value)]) }

test pause_for_value {
  "0, 0"                          => 0s
  "1.5,\t1"                       => 2s
  "mon, 01 mar 2027 09:02:00 utc" => 2m
  "Mon, 01 Mar 2027 08:00:00 UTC" => 0s
  "2027-03-01T09:02Z"             => 2m
  "2027-03-01T14:32:00,5+05:30"   => 120.5s
  "2027-03-01T08:00:00Z"          => 0s
  "soon"                          => 5m
  ""                              => 5m
  "-3"                            => 5m
  "3,"                            => 5m
  "3, soon"                       => 5m
  "3, Mon Mar  1 09:02:00 2027"   => 5m
  "Mon, 01 Mar 2027 09:02:00 EST" => 5m
  "2027-03-01T09:02:00"           => 5m
  "2027-03-02"                    => 5m
}

test "an odd value that asks for thousands of years gets the longest wait that there is" {
  value =
    each("3, 99999999999999999999999", "9999-12-31T23:59:59Z", "Fri, 31 Dec 9999 23:59:59 UTC")
  expect pause_for_value(value) == forever
}

test "a date is obeyed even if the registry's clock is an hour behind ours" {
  date = ("date", "Mon, 01 Mar 2027 08:00:00 GMT")
  expect pause_for([date, ("retry-after", "Mon, 01 Mar 2027 08:02:00 GMT")]) == 2m
}

test "a date is obeyed even if the registry's clock is an hour ahead of ours" {
  date = ("date", "Mon, 01 Mar 2027 10:00:00 GMT")
  expect pause_for([date, ("retry-after", "Mon, 01 Mar 2027 10:02:00 GMT")]) == 62m
}

test "a date with a two-digit year is obeyed even if the Date header is from 1970" {
  date = ("date", "Thu, 01 Jan 1970 00:00:00 GMT")
  expect pause_for([date, ("retry-after", "Monday, 01-Mar-27 09:02:00 GMT")]) == 2m
}
