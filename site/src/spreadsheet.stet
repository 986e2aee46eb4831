// The results as a file, for a report or a meeting.
import browser
import csv
import ../../share/figures { number }
import ../../src/ranking { Finding }
import ./words { topic_title }

pub fn download(title: Str, findings: [Finding]) {
  var sheet = csv.Writer.for_people(',', [
    :words, :words, :words, :general, :general, :general, :general, :general, :words,
  ])
  sheet.write_row([
    "Work area",
    "Topic",
    "Question",
    "Said yes",
    "Replies",
    "Crew %",
    "Median prediction %",
    "Surprise",
    "Last survey",
    "Last time %",
    "Change",
  ])
  for finding in findings {
    last_cells: List<Text> = if finding.last_time is some(last) {
      [last.said.title, number(last.said.reading.reported), number(last.change)]
    } else {
      ["", "", ""]
    }

    cells: List<Text> = [
      finding.area,
      topic_title(finding.topic),
      finding.question,
      "{finding.yes_count}",
      "{finding.replies}",
      number(finding.reported),
      number(finding.predicted),
      number(finding.surprise),
    ]
    sheet.write_row(cells + last_cells)
  }

  // Without the byte-order mark, Excel shows letters outside ASCII wrongly.
  Files.download(browser.File(["\u{feff}{sheet.take_text()}"], "{title}.csv"))
}
