// Every survey's fixes, and one by itself.
import extra/data_table { FilterOption, Query }
import ../../src/fix_list { Choice, FixState }
import ./fix_card { FixCard }
import ./layout { Shell }
import ./words { fix_state_title }

fn options_of(choices: [Choice]) -> List<FilterOption> {
  choices.map(it => FilterOption { value: it.id, label: it.name })
}

// An address can't tell an empty filter from none. A table ignores a word that it doesn't know.
fn for_address(filter: Str) -> Text { if filter.is_empty() { "all" } else { filter } }

// Until the reader chooses a filter, the server gives a miner their own area.
view FixesScreen(edit filter: Text? = none, edit page: Int = 1, edit page_size: Int = 25)
    at "/fixes" in Shell {
  live found = await Server.fix_list.list(@filter, @page, @page_size)
  live states = FixState.all.map(it => FilterOption { value: it.name, label: fix_state_title(it) })
  live columns = [
    data_table.column("area", "Work area", options: options_of(@found.areas)),
    data_table.column("owner", "Owner", options: options_of(@found.owners)),
    data_table.column("state", "State", options: @states),
  ]

  live table = data_table.table(
    @found.rows,
    fix => fix.version.id,
    @columns,
    Query { filter: @filter else @found.filter, page: @page, page_size: @page_size },
    server_total: @found.total,
    on.query: (@filter, @page, @page_size) = (for_address(value.filter), value.page, value.page_size),
  )

  <title>"Fixes"</title>
  <header>
    <hgroup>
      <h1>"Fixes"</h1>
      <p>"A fix has only worked once its crew says so, in a later survey."</p>
    </hgroup>
  </header>
  <div class="row not-printed" id={@table.top_id}>
    for column in @columns key column.field {
      <data_table.Filter table={@table} field={column.field}/>
    }
  </div>
  if @found.rows.is_empty() {
    <data_table.NoRows
      table={@table}
      empty="There are no fixes yet. They're raised on the findings in a survey's results."
    />
  } else {
    <div class="stack">
      for fix in @found.rows key fix.version.id { <FixCard fix={fix}/> }
    </div>
    <data_table.Footer table={@table} label="Pages of fixes"/>
  }
}

view FixScreen(id: Text) at "/fixes/{id}" in Shell {
  live fix = await Server.fix_list.one(id)

  <title>"Fix in {@fix.area}"</title>
  <header>
    <h1>"Fix in {@fix.area}"</h1>
    <a class="button ghost" href="/fixes">"All fixes"</a>
  </header>
  <FixCard fix={@fix}/>
}
