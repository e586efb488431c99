// All that `query` or `degree-days` prints. It's gathered in full before any of it is printed, so a
// command that fails prints no rows, and one whose output is held up doesn't keep a store open.
import cli
import io
import ./calendar { Calendar, Period }
import ./degree_days { Stations }
import ./offsets { Offsets }
import ./open_store { OpenStore }
import ./options { DegreeDays, Query }
import ./query
import ./report
import ./station { Station }
import ./user_file

pub type Statement { output: Text, warnings: List<Text> = [] }

pub fn Statement.print(self) {
  claim never uses files

  for warning in @warnings { io.print_error("rollups: warning: {warning}") }
  io.with_stdout(add => add(@output))
}

// `text` is the period's row, or its explanation.
fn Statement.add_period(
  edit self,
  period: Period,
  text: Str,
  calendar: Calendar,
  offset_table: Offsets,
) {
  @output.add(text)
  if calendar.is_near_an_end(offset_table, period) {
    @warnings.push(
      "{period.text()} is near an end of the offset table, and may be short of some hours if the "
        + "clocks go back there"
    )
  }
}

pub fn for_query(folder: Path, asked: Query) -> Statement {
  // It changes no file, and takes no lock that a change waits for.
  claim never uses files except [files.read, io.Folder.lock]
  claim before io.Folder.lock(_, _, shared) { shared }

  // It prints nothing, and there's no statement unless every period has its answer.
  claim never uses Console
  claim never uses Stdout
  claim if succeeds { query.each_answer returned _ }

  question = asked.question()
  (calendar, goal) = (question.days.calendar, question.goal)
  offset_table = user_file.read(asked.days.offsets, offsets.parse)
  var stored = OpenStore(folder)
  var statement = Statement { output: if asked.explain { "" } else { report.header(goal) } }
  query.each_answer(edit stored, offset_table, question, answer => {
    text = if asked.explain { report.explanation(answer, goal) } else { report.row(answer, goal) }
    statement.add_period(answer.period, text, calendar, offset_table)
  })

  statement
}

// The fallback is opened even if no day needs it, so that a mistyped name is noticed.
fn open_stations(own: cli.File, fallback: cli.File?) -> Stations {
  var stations = Stations { own: Station(own.path(), own.text()), fallback: none }

  // If a store were opened twice, one answer could come from two of its states.
  if fallback is some(other) and not io.is_same_file(own.path(), other.path()) {
    stations.fallback = Station(other.path(), other.text())
  }

  stations
}

pub fn for_degree_days(folder: cli.File, asked: DegreeDays) -> Statement {
  // It changes no file, and takes no lock that a change waits for.
  claim never uses files except [files.read, io.Folder.lock]
  claim before io.Folder.lock(_, _, shared) { shared }

  // It prints nothing, and there's no statement unless every period has its sums.
  claim never uses Console
  claim never uses Stdout
  claim if succeeds {
    any options.DayOptions.trading_days(_) returned days {
      Stations.sum_up.calls.size == days.periods().size
    }
  }

  (days, terms) = (asked.days.trading_days(), asked.terms())
  offset_table = user_file.read(asked.days.offsets, offsets.parse)
  var stations = open_stations(folder, asked.fallback), missing = 0
  var statement = Statement { output: if asked.explain { "" } else { report.degree_days_header } }
  fallback_name = asked.fallback?.text() else ""
  for period in days.periods() {
    sums = stations.sum_up(offset_table, days.calendar, terms, period, working => {
      if asked.explain {
        statement.output.add(report.day_explanation(working, terms, folder.text(), fallback_name))
      }
    })

    text = if asked.explain {
      report.sums_explanation(period, sums, terms.places)
    } else {
      report.degree_days_row(period, sums, terms.places)
    }

    statement.add_period(period, text, days.calendar, offset_table)
    missing += sums.missing.size
  }

  if missing > 0 {
    statement.warnings.push(
      "{missing.with_noun("day is", "days are")} missing, and a period with a missing day has no sums"
    )
  }

  statement
}
