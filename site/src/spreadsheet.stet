// The results as a file, for a report or a meeting.
import browser
import csv
import ../../share/figures { number }
import ../../src/ranking { Finding }
import ./words { topic_title }

pub fn download(title: Str, findings: [Finding]) {
  var sheet = csv.Writer.for_people(',', [:words, :words, :words])
  sheet.write_row([
    "Work area",
    "Topic",
    "Question",
    "Said yes",
    "Replies",
    "Crew %",
    "Median prediction %",
    "Surprise",
  ])
  for finding in findings {
    cells: List<Text> = [
      finding.area,
      topic_title(finding.topic),
      finding.question,
      "{finding.yes_count}",
      "{finding.replies}",
      number(finding.reported),
      number(finding.predicted),
      number(finding.surprise),
    ]
    sheet.write_row(cells)
  }

  // Without the byte-order mark, Excel shows letters outside ASCII wrongly.
  Files.download(browser.File(["\u{feff}{sheet.take_text()}"], "{title}.csv"))
}
