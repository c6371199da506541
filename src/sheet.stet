// Reads the CSV files that the manager supplies.
import csv

// What's wrong with a file, in words for the person who wrote it.
pub data Invalid { message: Text }

// Returns a record for each row below the header. Spaces around a cell are ignored.
pub fn rows<T: csv.Csv + Owned>(text: Str) -> List<T> {
  csv.decode<T>(text, ',', csv.RecordOptions { trim_cells: true }) catch e {
    fail Invalid { message: "{e}" }
  }
}
