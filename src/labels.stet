// The sheet that the label printer reads.
import csv
import sql
import server/db { Tx }
import server/http
import server/sheets
import ./access { Holding, User }
import ./numbering { Tag }
import ./schools { School }

// Each label bears the school's name, so a sheet has only those of the wanted tags that the school
// holds now.
pub fn sheet(
  edit tx: Tx,
  user: User,
  file_name: Str,
  school: School,
  wanted: sql.Where<Holding>,
) -> http.Response {
  tags = tx.all<Tag>("""
    select number from {access.own_holdings(user).where(wanted)} holding
    where school_id = {school.id} order by number
    """)

  // A sheet for people would put a ' before each tag, and the printer would print it.
  var writer = csv.Writer.for_programs(',')
  writer.write_row(["tag", "school"])
  for tag in tags { writer.write_row(["{tag}", school.name]) }
  sheets.download(file_name, writer)
}
