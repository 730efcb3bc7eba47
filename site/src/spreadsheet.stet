// Downloading a ranking as a spreadsheet.
import browser
import csv
import icons { Icon }

pub view DownloadButton(...button) {<button ...><Icon name={icons.download}/>"Download"</button>}

// Suppliers typed the names in these rows, so the writer keeps a spreadsheet from running one as a
// formula.
pub fn download(file_name: Str, headings: List<Text>, rows: List<List<Text>>) {
  var sheet = csv.Writer.for_people(',')
  sheet.write_row(headings)
  for row in rows { sheet.write_row(row) }
  text: Text = "\u{feff}{sheet.take_text()}"  // Excel needs this mark to read accents.
  Files.download(File([text], file_name))
}
