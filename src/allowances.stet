// The days whose water allowance differs from the usual one.
import csv
import time
import ./schedule { Liters }
import ./sheet { Invalid }

data Allowance { date: time.Date, liters: Liters }

Allowance is csv.Csv

pub type ByDate = Map<time.Date, Liters>

pub fn parse(text: Str) -> ByDate {
  var by_date: ByDate = Map()
  for row in sheet.rows<Allowance>(text) {
    if by_date.has(row.date) { fail Invalid { message: "{row.date} is listed twice" } }
    by_date[row.date] = row.liters
  }

  by_date
}
