// Python's csv.Sniffer and csv.reader. python_csv.py answers the port, and rows.stet checks that
// its answers leave no line out.

pub data Dialect { separator: Text, quote: Text }

// A record of `line_count` lines, which starts where the one before it ended. It has no cells if
// its quotes are broken.
pub data Record { line_count: Size, cells: List<Text>? }

pub port PythonCsv {
  // Sniffer's regular expressions can be very slow on odd text, so it has little time.
  sniff(lines: [Text], separators: Str) readonly within 10s -> Dialect?
  split(lines: [Text], dialect: Dialect) readonly within 5m -> List<Record>
}
