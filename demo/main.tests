test "a transfer's time is rounded up to a millisecond" {
  expect describe_transfer("1536MiB", "100Mbps")
    == "1.5 GiB is 1,610,612,736 bytes, and takes 128.85 s at 100 Mbit/s"
}

test "bad arguments are refused" {
  expect describe_transfer("100Mbps", "1GiB") fails :mismatch(:rate, :size)
  expect describe_transfer("0.1KiB", "1B/s") fails :not_whole
  expect describe_transfer("1GiB", "0B/s") fails :division_by_zero
  expect describe_transfer("-1GiB", "1MB/s") fails Negative {}
  expect describe_transfer("1GiB", "-1MB/s") fails Negative {}
}

test "just the transfers that could happen are described" (bytes: i32, per_second: i32) {
  (size, rate) = ("{bytes} B", "{per_second} B/s")
  if bytes >= 0 and per_second > 0 {
    expect describe_transfer(size, rate) succeeds
  } else {
    expect describe_transfer(size, rate) fails _
  }
}
