// Every question in every area, to sort, search and filter.
import extra/data_table { DataTable, FilterOption }
import ../../share/figures { percent, points }
import ../../src/fix_list { SurveyFixes }
import ../../src/ranking { Finding }
import ../../src/survey { Topic }
import ./finding_fixes { FindingFixes }
import ./finding_row { LastFigure }
import ./gap_chart { GapChart, Surprise }
import ./parts { TopicTag }
import ./words { topic_title }

fn columns() -> List<data_table.Column> {
  topics = Topic.all.map(topic => FilterOption { value: topic.name, label: topic_title(topic) })
  [
    data_table.column("area", "Work area", filter: true, cell_class: "wrap"),
    data_table.column("topic", "Topic", options: topics),
    data_table.column("question", "Question", cell_class: "wrap"),
    data_table.column("chart", "0 to 100%", width: 170, cell_class: "wide-only", has_data: false),
    data_table.column("predicted", "Predicted", searchable: false),
    data_table.column("reported", "Crew said", searchable: false),
    data_table.column("surprise", "Surprise", cell_class: "card-top", searchable: false),
    data_table.column("last_time", "Last time", cell_class: "wrap", has_data: false),
    data_table.column("last_time.change", "Change", searchable: false),
  ]
}

pub view FindingsTable(findings: List<Finding>, fixes: read SurveyFixes?) {
  live table = data_table.table(
    findings,
    it => "{it.area_id} {it.question_id}",
    columns(),
    default_sort: "-surprise",
  )

  <DataTable table={@table} label="Full ranking" class="ranking">
    view cell(finding, field) {
      match field {
        "topic" => <TopicTag topic={finding.topic}/>
        "question" => <div>
          <div>{finding.question}</div><FindingFixes finding={finding} all_fixes={fixes}/>
        </div>
        "chart" => <GapChart finding={finding}/>
        "predicted" => "{percent(finding.predicted)}"
        "reported" => "{percent(finding.reported)}"
        "surprise" => <Surprise finding={finding}/>
        "last_time" => <LastFigure finding={finding}/>
        "last_time.change" => if finding.last_time is some(last) { "{points(last.change)}" }
        else => "{@table.cell_text(finding, field)}"
      }
    }
  </DataTable>
}
