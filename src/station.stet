// One weather station's store, read a day at a time. A day that isn't complete gives no figures.
import ./calendar { Period }
import ./gaps { Gap, MaxGap }
import ./history { History, are_in_order }
import ./month { DamagedHour }
import ./month_file { DamagedMonth }
import ./open_month { files_agreed_with }
import ./open_store { OpenStore }
import ./query { Answer }
import ./spans { Span, SpanSet }
import ./store
import ./summary { Reading }
import ./tally

pub type Station { name: Text, stored: OpenStore }

// There may be two stores, so a failure says which it's about.
pub data StationFailure { name: Text, reason: Text }

pub fn StationFailure.message(self) -> Text { "{@name}: {@reason}" }

pub fn Station.new(path: Path, name: Str) -> Station {
  stored = OpenStore(path) catch store.Problem(problem) {
    fail StationFailure { name, reason: problem.message }
  }

  Station { name, stored }
}

// The gap is the first that the store has in the day.
pub type Finding = complete(Answer) | incomplete(Gap)

// Whether `found` has the readings at these times, in order, and no others.
spec fn are_readings_at(found: [Reading], times: [Span], held: [Reading]) -> Bool {
  are_in_order(found) and every reading: Reading {
    found.has(reading) == (held.has(reading) and any span in times { span.has(reading.time) })
  }
}

// A summary can't tell where a day's gaps are, so this gives the readings themselves.
fn Station.readings_at(edit self, times: SpanSet) -> List<Reading> {
  claim every past: History {
    if succeeds and (old @stored).holds(past.readings) and files_agreed_with(past.readings) {
      @stored.holds(past.readings) and are_readings_at(result, times.spans, past.readings)
    }
  }

  var found = List<Reading>()
  for span in times.spans { found.extend(@stored.readings_in(span)) }

  found
}

pub fn Station.examine(edit self, day: Period, times: SpanSet, max_gap: MaxGap) -> Finding {
  // There are figures just if the day is complete, and they're those of its readings in this store.
  claim every past: History {
    if succeeds and (old @stored).holds(past.readings) and files_agreed_with(past.readings) {
      @stored.holds(past.readings)
        and (result is :complete(_)) == gaps.is_complete(times, past.readings, max_gap)
        and if result is :complete(answer) {
          tally.count_each_once(times, answer.shares, past.readings)
        }
    }
  }

  // Readings that can't be read are never taken for a gap.
  claim if succeeds { Station.readings_at returned _ }
  claim if succeeds and result is :complete(answer) {
    answer.times == times and every share in answer.shares { share.piece.is_added }
  }

  {
    readings = @readings_at(times)
    prove every past: History {
      if are_readings_at(readings, times.spans, past.readings) {
        gaps.is_complete(times, readings, max_gap)
          == gaps.is_complete(times, past.readings, max_gap)
      }
    } by {
      gaps.other_days_dont_help(times, readings, past.readings, max_gap)
    }

    if gaps.first_gap(times, readings, max_gap) is some(gap) { return :incomplete(gap) }

    // This goal subtracts nothing, so damage in a neighboring day can't get in the way.
    :complete(query.answer_for(edit @stored, day, times, :extremes))
  } catch failure {
    match failure {
      DamagedHour(hour) => fail StationFailure { name: @name, reason: hour.message() }
      DamagedMonth(month) => fail StationFailure { name: @name, reason: month.message() }
      else => fail failure
    }
  }
}
