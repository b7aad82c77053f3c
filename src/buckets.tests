fn date(text: Str) -> Date { Date.read(text) else panic("that's a date") }

fn bucket_at(age: Int) -> Bucket {
  today = date("2027-03-01")
  bucket_of(today.plus_days(-age) else panic("that's in range"), today)
}

expect bucket_at(0) == :under_1_year and bucket_at(364) == :under_1_year
expect bucket_at(365) == :from_1_to_2_years and bucket_at(729) == :from_1_to_2_years
expect bucket_at(730) == :from_2_to_3_years and bucket_at(1094) == :from_2_to_3_years
expect bucket_at(1095) == :from_3_to_4_years and bucket_at(1459) == :from_3_to_4_years
expect bucket_at(1460) == :from_4_to_5_years and bucket_at(1824) == :from_4_to_5_years
expect bucket_at(1825) == :from_5_years

test "a leap day counts as a day" {
  expect bucket_of(date("2023-03-01"), date("2024-02-28")) == :under_1_year
  expect bucket_of(date("2023-03-01"), date("2024-02-29")) == :from_1_to_2_years
}

test "the most distant dates have buckets" {
  expect bucket_of(date("0000-01-01"), date("9999-12-31")) == :from_5_years
  expect bucket_of(date("9999-12-31"), date("0000-01-01")) == :under_1_year
}
