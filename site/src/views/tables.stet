// The paper's tables.
import fields
import extra/data_table
import ../rules/diary { Entry }
import ../rules/nest { Drop, dropped_before }
import ../rules/paper { Tally }
import ../rules/study { trial_count }

data TallyRow { choice: Text, chosen: Int, predicted: Int, correct: Int }
TallyRow is fields.Fields

fn tally_row(tally: Tally) -> TallyRow {
  TallyRow {
    choice: tally.choice.noun,
    chosen: tally.chosen,
    predicted: tally.predicted,
    correct: tally.correct,
  }
}

pub view TallyTable(tallies: [Tally]) {
  live columns = [
    data_table.column("choice", "Choice", sortable: false),
    data_table.column("chosen", "Chosen", sortable: false, numeric: true),
    data_table.column("predicted", "Predicted", sortable: false, numeric: true),
    data_table.column("correct", "Correct", sortable: false, numeric: true),
  ]
  live table = data_table.table(tallies.map(tally_row), row => row.choice, @columns)

  <data_table.Table table={@table} label="Choices and predictions" cards={false}/>
}

data TrialRow {
  number: Int,
  setup: Text,
  contest: Text,
  predicted: Text,
  chosen: Text,
  professor: Text,
}

TrialRow is fields.Fields

fn trial_row(entry: Entry, drops: [Drop]) -> TrialRow {
  plan = entry.trial.plan
  sound = if plan.setup.is_humming { "humming" } else { "silent" }
  var events: List<Text> =
    dropped_before(entry.number, drops).map(day => "Dropped {day.keepsake} first.")
  if entry.is_raisin_held { events.push("Vetch had the raisin.") }
  if entry.has_inquiry { events.push("An inquiry followed.") }

  TrialRow {
    number: entry.number,
    setup: "{plan.setup.raisin.noun}, {plan.setup.lamp.name}, {sound}",
    contest: "{plan.favorite.title} v. {plan.rival.title}",
    predicted: plan.prediction.noun,
    chosen: entry.trial.choice.noun,
    professor: events.join(" "),
  }
}

pub view TrialTable(entries: [Entry], drops: [Drop]) {
  var query = data_table.Query { page_size: trial_count }
  live columns = [
    data_table.column("number", "Trial", numeric: true),
    data_table.column("predicted", "Predicted"),
    data_table.column("chosen", "Chosen"),
    data_table.column("professor", "Drops and inquiries", cell_class: "wrap"),
    data_table.column("setup", "Raisin, lamp, Ines"),
    data_table.column("contest", "Favorite v. rival"),
  ]
  live table = data_table.table(
    entries.map(entry => trial_row(entry, drops)),
    row => "{row.number}",
    @columns,
    query: @query,
    on.query: @query = value,
  )

  <data_table.Table table={@table} label="Every trial" cards={false}/>
}
