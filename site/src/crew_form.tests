type Cell = number | word | name_with_comma | empty | spaces

// A row of a spreadsheet. One that has a comma in a cell is always pasted with tabs.
data Row { first: Cell, second: Cell, more: [Cell?; 2], has_tabs: Bool }

table cell_text(cell: Cell) -> Str {
  :number          => "K41001"
  :word            => " Mutale Banda "
  :name_with_comma => "Phiri, Lombe"
  :empty           => ""
  :spaces          => "  "
}

fn Row.cells(self) -> List<Cell> { [@first, @second][..] + @more.filter_map(cell => cell) }

fn Row.line(self) -> Text {
  cells = @cells()
  cells.map(cell_text).join(if @has_tabs or cells.has(:name_with_comma) { "\t" } else { "," })
}

fn Row.is_miner(self) -> Bool {
  @first is :number
    and @second is not :empty | :spaces
    and @cells()[2..].all(cell => cell is :empty | :spaces)
}

test "any row is read as its own two cells, or else the first bad line is named" (
  row: Row,
  lines_above: [Bool; 2],
) {
  above = lines_above.map(is_blank => if is_blank { "\r\n" } else { "7,Kabwe\r\n" }).join("")
  text = "{above}{row.line()}\r\n8\tBwalya"
  kabwes = lines_above.count(is_blank => not is_blank)
  if row.is_miner() {
    recruit = read_crew(text)[kabwes]
    expect recruit.username == "K41001" and recruit.name == cell_text(row.second).trim()
    expect read_crew(text).size == kabwes + 2
  } else if row.line().is_blank() {
    expect read_crew(text).size == kabwes + 1
  } else {
    expect read_crew("{text}\nNumber,Name") fails e and e.message.starts_with("Line 3 needs")
  }
}

test "a line of one cell, a name that's too long and an empty list are refused" {
  expect read_crew(each("41001", "41001 Mutale Banda", "41001,{"a".repeat(101)}", " \n")) fails e
    and e.field == "crew"
}
