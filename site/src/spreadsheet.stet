// The results as a file, for a report or a meeting.
import browser
import csv { ColumnFormat }
import ../../share/figures { number }
import ../../src/ranking { Finding }
import ./words { topic_title }

// A spreadsheet would take a name such as "3-4" for a date, unless its column is of :words.
table Column    | heading: Str          | format: ColumnFormat {
  area          | "Work area"           | :words
  topic         | "Topic"               | :words
  question      | "Question"            | :words
  yes_count     | "Said yes"            | :general
  replies       | "Replies"             | :general
  reported      | "Crew %"              | :general
  predicted     | "Median prediction %" | :general
  surprise      | "Surprise"            | :general
  last_survey   | "Last survey"         | :words
  last_reported | "Last time %"         | :general
  change        | "Change"              | :general
}

pub fn download(title: Str, findings: [Finding]) {
  var sheet = csv.Writer.for_people(',', Column.all.map(column => column.format))
  sheet.write_row(Column.all.map(column => Text(column.heading)))
  for finding in findings {
    last_cells: List<Text> = if finding.last_time is some(last) {
      [last.said.title, number(last.said.reading.reported), number(last.change)]
    } else {
      ["", "", ""]
    }

    cells: List<Text> = [
      finding.area,
      topic_title(finding.topic),
      finding.question,
      "{finding.yes_count}",
      "{finding.replies}",
      number(finding.reported),
      number(finding.predicted),
      number(finding.surprise),
    ]
    sheet.write_row(cells + last_cells)
  }

  // Without the byte-order mark, Excel shows letters outside ASCII wrongly.
  Files.download(browser.File(["\u{feff}{sheet.take_text()}"], "{title}.csv"))
}
