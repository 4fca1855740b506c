// The sheet that the label printer reads.
import csv
import server/http
import server/sheets
import ./numbering { Tag }
import ./schools { School }

pub fn sheet(file_name: Str, school: School, tags: [Tag]) -> http.Response {
  // A sheet for people would put a ' before each tag, and the printer would print it.
  var writer = csv.Writer.for_programs(',')
  writer.write_row(["tag", "school"])
  for tag in tags { writer.write_row(["{tag}", school.name]) }
  sheets.download(file_name, writer)
}
