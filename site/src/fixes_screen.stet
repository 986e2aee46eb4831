// Every survey's fixes, and one by itself.
import calls { Seen }
import router
import extra/data_table { FilterOption, Query }
import ../../src/fix_list { Choice, Filter, FixState }
import ../../src/fixes { Version }
import ./fix_card { FixCard }
import ./layout { Shell }
import ./words { fix_state_title }
import ../../src/follow_ups

fn options_of(choices: [Choice]) -> List<FilterOption> {
  choices.map(it => FilterOption { value: it.id, label: it.name })
}

fn read_filter(filter: Text) -> Filter {
  query = Query { filter }
  Filter {
    area_ids: query.filter_values("area"),
    owner_ids: query.filter_values("owner"),
    states: query.filter_values("state").filter_map(name => FixState.from_name(name)),
  }
}

fn area_filter(area_id: Text?) -> Text {
  if area_id is some(id) { Query {}.with_filter("area", id, true).filter } else { "" }
}

// An address can't tell an empty filter from none. A table ignores a word that it doesn't know.
fn for_address(filter: Str) -> Text {
  if filter.is_empty() { "all" } else { filter }
}

// Until the reader chooses a filter, the server gives a miner their own area.
view FixesScreen(
  edit filter: Text? = none,
  edit page: Int = 1,
  edit page_size: Int = 25,
) at "/fixes" in Shell {
  live found = await Server.fix_list.list(
    @filter.map(read_filter),
    @page,
    Query { page_size: @page_size }.limit(),
  )
  live states = FixState.all.map(it => FilterOption { value: it.name, label: fix_state_title(it) })
  live columns = [
    data_table.column("area", "Work area", options: options_of(@found.areas)),
    data_table.column("owner", "Owner", options: options_of(@found.owners)),
    data_table.column("state", "State", options: @states),
  ]

  live query = Query {
    filter: @filter else area_filter(@found.own_area_id),
    page: @page,
    page_size: @page_size,
  }

  // The name of a miner's area, while nothing else narrows the list.
  live own_area = @found.areas.first_where(it => {
    it.id == @found.own_area_id and read_filter(@query.filter) == Filter { area_ids: [it.id] }
  })?.name

  live table = data_table.table(
    @found.rows,
    fix => fix.version.id,
    @columns,
    @query,
    server_total: @found.total,
    on.query: (@filter, @page, @page_size) =
      (for_address(value.filter), value.page, value.page_size),
  )

  // Each as it was when it was ticked, on any page.
  var ticked = List<Version>()

  fn tick(version: Version, is_ticked: Bool) {
    @ticked.retain(it => it.id != version.id)
    if is_ticked { @ticked.push(version) }
  }

  fn ask_again() {
    // allow(unchecked-edit): No refresh changes what's ticked.
    draft_id = await Server.follow_ups.ask_again(Seen.of(@ticked)) catch e {
      // A fix that has changed may have no box left to untick.
      if e.code == "changed_elsewhere" { @ticked = [] }
      fail e
    }

    router.push("/surveys/{draft_id}")
  }

  <title>"Fixes"</title>
  <header>
    <hgroup>
      <h1>"Fixes"</h1>
      <p>"A fix has only worked once its crew says so, in a later survey."</p>
    </hgroup>
  </header>
  <div class="row not-printed" id={@table.top_id}>
    for column in @columns key column.field {
      <data_table.Filter table={@table} field={column.field}/>
    }
  </div>
  if @found.rows.is_empty() and @own_area is some(area) {
    <div class="empty">
      <p>"{area} has no fixes yet."</p>
      <button on.click={@table.show(@query.unfiltered())}>"Show the whole mine's fixes"</button>
    </div>
  } else if @found.rows.is_empty() {
    <data_table.NoRows
      table={@table}
      empty="There are no fixes yet. They're raised on the findings in a survey's results."
    />
  } else {
    <div class="stack">
      for fix in @found.rows key fix.version.id {
        <FixCard fix={fix}>
          if fix.may_ask_again {
            <label class="end not-printed">
              <input
                type="checkbox"
                aria-label="Ask again: {fix.outline.text}"
                checked={@ticked.any(it => it.id == fix.version.id)}
                on.change={tick(fix.version, checked)}
              />
              "Ask again"
            </label>
          }
        </FixCard>
      }
    </div>
    <data_table.Footer table={@table} label="Pages of fixes"/>
  }
  if not @ticked.is_empty() {
    <div class="card row ticked not-printed">
      <button class="primary" on.click={await ask_again()}>
        "Ask again about {@ticked.size.with_noun("fix", "fixes")}"
      </button>
      <button class="ghost" on.click={@ticked = []}>"Untick all"</button>
    </div>
  }
}

view FixScreen(id: Text) at "/fixes/{id}" in Shell {
  live fix = await Server.fix_list.one(id)

  <title>"Fix in {@fix.area}"</title>
  <header>
    <h1>"Fix in {@fix.area}"</h1>
    <a class="button ghost" href="/fixes">"All fixes"</a>
  </header>
  <FixCard fix={@fix}/>
}
