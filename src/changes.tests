test "a folder's time isn't trusted if the disk's clock may not have moved on since" {
  began = Moment.from_ms(100_500)
  for (ms, is_trusted) in [(100_490, false), (100_400, true), (99_000, false), (98_000, true)] {
    expect is_recent(FileTime.of(Moment.from_ms(ms)), began) != is_trusted
  }
}
