// One weather station's store, read a day at a time. A day that isn't complete gives no figures.
import ./calendar { Period }
import ./gaps { Gap, MaxGap }
import ./history { History }
import ./month { DamagedHour }
import ./month_file { DamagedMonth }
import ./open_month { OpenMonth, files_agreed_with }
import ./query { Answer }
import ./spans { SpanSet }
import ./store { Snapshot }
import ./summary { Reading }
import ./tally

pub type Station { name: Text, snapshot: Snapshot, open: List<OpenMonth> }

// There may be two stores, so a failure says which it's about.
pub data StationFailure { name: Text, reason: Text }

pub fn StationFailure.message(self) -> Text { "{@name}: {@reason}" }

pub fn Station.new(path: Path, name: Str) -> Station {
  snapshot = Snapshot(path) catch store.Problem(problem) {
    fail StationFailure { name, reason: problem.message }
  }

  Station { name, snapshot, open: [] }
}

pub type Finding = complete(Answer) | incomplete(Gap)

// Whether the catalog, and the months that are still open, agree with these readings.
spec fn Station.holds(self, held: [Reading]) -> Bool {
  query.lists_months_of(@snapshot.store, held) and query.agree_with(@open, held)
}

pub fn Station.examine(edit self, day: Period, times: SpanSet, max_gap: MaxGap) -> Finding {
  // There are figures just if the day is complete, and they're those of its readings in this store.
  claim every past: History {
    if succeeds and (old self).holds(past.readings) and files_agreed_with(past.readings) {
      @holds(past.readings)
        and (result is :complete(_)) == gaps.is_complete(times, past.readings, max_gap)
        and if result is :complete(answer) {
          tally.count_each_once(times, answer.shares, past.readings)
        }
    }
  }

  // Readings that can't be read are never taken for a gap.
  claim if succeeds { query.readings_for returned _ }
  claim if succeeds and result is :complete(answer) {
    answer.times == times and every share in answer.shares { share.piece.is_added }
  }

  {
    readings = query.readings_for(@snapshot.store, edit @open, times)
    prove every past: History {
      if query.are_readings_at(readings, times.spans, past.readings) {
        gaps.is_complete(times, readings, max_gap)
          == gaps.is_complete(times, past.readings, max_gap)
      }
    } by {
      gaps.other_days_dont_help(times, readings, past.readings, max_gap)
    }

    if gaps.first_gap(times, readings, max_gap) is some(gap) { return :incomplete(gap) }

    // This goal subtracts nothing, so damage in a neighboring day can't get in the way.
    :complete(query.answer_for(@snapshot.store, edit @open, day, times, :extremes))
  } catch failure {
    match failure {
      DamagedHour(hour) => fail StationFailure { name: @name, reason: hour.message() }
      DamagedMonth(month) => fail StationFailure { name: @name, reason: month.message() }
      else => fail failure
    }
  }
}
