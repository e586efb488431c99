// Compares rows with a model that has no spans, summaries or plans. It cuts time into slots, puts
// each in a day by the local clock, and tries every stretch of that day.
import random { Rng }
import system { FakeDisk }
import time { Date }
import ./periods { Grouping, TradingDays }
import ./report
import ./spans { Span }
import ./store
import ./summary { Reading }
import ./upkeep
import ./utc

with Fs, Disk, FileInfo, FileControl = FakeDisk.new()

const slot_seconds = 1200
const day_slots = 72

// Slots count from the start of 1970. The dates that are asked for are the five on each side.
const reach = 8 * day_slots

// Each has a reading, in millionths, at the start of some slots.
data ModelStore { values: Map<Int, Int> }

fn any_store(edit rng: Rng, folder: Path, scale: Int) -> ModelStore {
  var values = Map<Int, Int>()
  (one_in, outage) = ([1000, 30, 3][rng.below(3)], rng.below(2 * reach) - reach)
  outage_end = outage + rng.below(3 * day_slots)
  for slot in -reach..reach {
    if rng.below(one_in) > 0 { values[slot] = (rng.below(41) - 20) * scale }
  }

  store.create(folder)
  _ = upkeep.put(folder, readings_of(values))

  // The outage and the corrections leave summaries to repair.
  _ = upkeep.delete(folder, Span { start: outage * slot_seconds, end: outage_end * slot_seconds })
  values.retain((slot, _) => not (outage <= slot < outage_end))
  for slot in values.keys() {
    if rng.below(200) == 0 { values[slot] = 99 * scale }
  }

  _ = upkeep.put(folder, readings_of(values))
  ModelStore { values }
}

fn readings_of(values: Map<Int, Int>) -> List<Reading> {
  values.map((slot, units) => Reading { time: slot * slot_seconds, value: Value.units(units) })
}

fn ModelStore.temperature(self, day: [Int], terms: Terms) -> Int? {
  stretch = terms.max_gap / slot_seconds
  for start in 0..=day.size - stretch {
    if not day[start..start + stretch].any(slot => @values.has(slot)) { return none }
  }

  found = day.filter_map(slot => @values.get(slot))
  (low, high) = (try found.min(), try found.max())
  match terms.method {
    :mean => found.sum().mul_div(1, found.size, :half_even)
    :midrange => (low + high).mul_div(1, 2, :half_even)
  }
}

// In slots, and less than a day either way.
fn any_offset(edit rng: Rng) -> Int { rng.below(2 * day_slots - 1) - (day_slots - 1) }

// Returns an offset table whose clocks jump by up to two days, and the slots of each trading day.
fn any_clocks(edit rng: Rng, day_start: Int) -> (Offsets, Map<Int, List<Int>>) {
  var rows: Text = "from,offset\n", days = Map<Int, List<Int>>(), offset = 0
  for slot in -reach..reach {
    if slot == -reach or rng.below(150) == 0 {
      offset = any_offset(edit rng)
      clock = utc.text(offset.abs() * slot_seconds)[11..16]
      rows.add("{utc.text(slot * slot_seconds)},{if offset < 0 { "-" } else { "+" }}{clock}\n")
    }

    days.get_or_insert((slot + offset - day_start).floor_div(day_slots), []).push(slot)
  }

  (offsets.parse("{rows}{utc.text(reach * slot_seconds)},end\n"), days)
}

fn listed(dates: [Int]) -> Text {
  var text = ""
  for date in dates {
    if not dates.has(date - 1) {
      text.add("{if text.is_empty() { "" } else { "; " }}{Date.from_day_number(date)}")
    } else if not dates.has(date + 1) {
      text.add("..{Date.from_day_number(date)}")
    }
  }

  text
}

data Model { own: ModelStore, fallback: ModelStore?, days: Map<Int, List<Int>> }

// Each day's figure is rounded before they're added up.
fn printed_sum(figures: [Int], places: Places?) -> Text {
  kept = places else return Value.units(figures.sum()).text().without_trailing_zeros()
  sum = figures.sum(each => each.mul_div(10.pow(kept), 1_000_000, :half_even) else panic("too big"))
  digits = sum.abs().zero_pad(kept + 1)
  (whole, fraction) = (digits[..digits.size - kept], digits[digits.size - kept..])
  "{if sum < 0 { "-" } else { "" }}{whole}{if kept > 0 { "." } else { "" }}{fraction}"
}

fn Model.row(self, period: Period, terms: Terms) -> Text {
  var temperatures = List<Int>(), filled = List<Int>(), missing = List<Int>()
  for date in period.first..=period.last {
    day = @days.get(date) else continue
    if @own.temperature(day, terms) is some(measured) {
      temperatures.push(measured)
    } else if @fallback is some(second) and second.temperature(day, terms) is some(measured) {
      temperatures.push(measured + terms.fallback_shift.units)
      filled.push(date)
    } else {
      missing.push(date)
    }
  }

  sums = [
    temperatures.map(each => max(terms.base.units - each, 0)),
    temperatures.map(each => max(each - terms.base.units, 0)),
    temperatures,
  ].map(figures => if missing.is_empty() { printed_sum(figures, terms.places) } else { "" })

  "{period.text()},{temperatures.size + missing.size},{sums.join(",")},"
    + "{listed(filled)},{listed(missing)}\n"
}

test "rows match the readings, however the clocks jump and the dates are grouped" {
  run_as_written()
  set_time_limit(120s)

  // In millionths, temperatures often tie at the sixth place. In eighths, degrees do at the others.
  (seed, scale) = (each(0..40), each(1, 125_000))
  var rng = random.new(seed)
  (own, second) = (any_store(edit rng, "own", scale), any_store(edit rng, "second", scale))
  for turn in 0..8 {
    day_start = if rng.below(2) == 0 { 0 } else { any_offset(edit rng) }
    (offset_table, days) = any_clocks(edit rng, day_start)
    has_fallback = rng.below(4) > 0
    model = Model { own, fallback: if has_fallback { second } else { none }, days }
    var terms = Terms {
      base: Value.units((rng.below(7) - 3) * scale),
      method: Method.all[rng.below(2)],
      max_gap: [1, 2, 3, 5, day_slots][rng.below(5)] * slot_seconds,
      fallback_shift: Value.units((rng.below(7) - 3) * scale),
    }

    var stations = Stations {
      own: Station("own", "own"),
      fallback: if has_fallback { Station("second", "second") } else { none },
    }

    (from, to) = (Date.from_day_number(-rng.below(6)), Date.from_day_number(rng.below(5)))
    calendar = Calendar { day_start: day_start * slot_seconds }
    for by in Grouping.all {
      for period in TradingDays { from, to, by, calendar }.periods() {
        for places in [none, Places.of(turn % 7)] {
          terms.places = places
          sums = stations.sum_up(offset_table, calendar, terms, period, _ => {})
          expect report.degree_days_row(period, sums, places) == model.row(period, terms)
        }
      }
    }
  }
}
