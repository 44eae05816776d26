const noon = Moment.from_seconds(1_799_323_200)

fn wait_after(pause: Duration, passed: Duration) -> Duration {
  Activity.quiet(noon, pause).wait(noon + passed, period: 10s)
}

test wait_after {
  0s, 0s   => 10s
  0s, 4s   => 6s
  0s, 10s  => 0s
  5s, 7s   => 3s
  1m, 15s  => 45s
  1m, 1h   => 0s
  1m, -24h => 1m
  48h, 1h  => 47h
}

expect Activity.sending.wait(noon, period: 10s) == 10s
expect never_active.wait(noon, period: 8784h) == 0s
