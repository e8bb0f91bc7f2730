// The paper's tables.
import fields
import extra/data_table
import ../rules/paper { Tally }

data TallyRow { choice: Text, chosen: Int, predicted: Int, correct: Int }
TallyRow is fields.Fields

fn tally_row(tally: Tally) -> TallyRow {
  TallyRow {
    choice: tally.choice.noun,
    chosen: tally.chosen,
    predicted: tally.predicted,
    correct: tally.correct,
  }
}

pub view TallyTable(tallies: [Tally]) {
  live columns = [
    data_table.column("choice", "Choice", sortable: false),
    data_table.column("chosen", "Chosen", sortable: false, numeric: true),
    data_table.column("predicted", "Predicted", sortable: false, numeric: true),
    data_table.column("correct", "Correct", sortable: false, numeric: true),
  ]
  live table = data_table.table(tallies.map(tally_row), row => row.choice, @columns)

  <data_table.Table table={@table} label="Choices and predictions" cards={false}/>
}
