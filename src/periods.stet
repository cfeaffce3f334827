// What a period's losses are, and a proof that the totals give the same answer as the entries
// would. Days are given by their numbers. None of this runs.
part of state

// The sum of a spot's totals for so many days, up to the day whose number is `last`.
pub spec fn lost(totals: Totals, spot_id: Str, last: Int, days: Int) -> Int {
  claim result >= 0

  if days <= 0 { return 0 }
  lost(totals, spot_id, last, days - 1) + total_on(totals, spot_id, last - days + 1)
}

spec fn total_on(totals: Totals, spot_id: Str, number: Int) -> Int {
  day = time.date_of_epoch_day(number)
  if day.day_number() == number { totals.row((spot_id, day)) else 0 } else { 0 }
}

// The minutes in everyone's entries for a spot, from one day through another, by their numbers.
pub spec fn State.logged(self, spot_id: Text, first: Int, last: Int) -> Int {
  @entries.sum(stored => minutes_within(stored, spot_id, first, last))
}

spec fn minutes_within(stored: Private<Entry>, spot_id: Text, first: Int, last: Int) -> Int {
  entry = look_inside(stored)
  if entry.spot_id == spot_id and first <= entry.day.day_number() <= last {
    entry.minutes
  } else {
    0
  }
}

pub proof fn lost_is_what_was_logged(db: State, spot_id: Text, last: Int, days: Int) {
  require db.has_true_totals(), days >= 0

  claim lost(db.totals, spot_id, last, days) == db.logged(spot_id, last - days + 1, last)

  first_day_splits_off(db, spot_id, last - days + 1, last)
  if days > 0 { lost_is_what_was_logged(db, spot_id, last, days - 1) }
}

proof fn first_day_splits_off(db: State, spot_id: Text, first: Int, last: Int) {
  require db.has_true_totals()

  claim db.logged(spot_id, first, last)
    == if first > last {
      0
    } else {
      total_on(db.totals, spot_id, first) + db.logged(spot_id, first + 1, last)
    }

  day = time.date_of_epoch_day(first)
  rows = db.entries.contents().entry_list()
  prove db.logged(spot_id, first, last)
    == rows.sum(row => minutes_within(row.value, spot_id, first, last))
  prove db.logged(spot_id, first + 1, last)
    == rows.sum(row => minutes_within(row.value, spot_id, first + 1, last))
  prove (db.totals.row((spot_id, day)) else 0)
      == db.entries.sum(stored => minutes_on(stored, spot_id, day)) by {
    unfold are_sums_of(db.totals, db.entries)
  }

  prove (db.totals.row((spot_id, day)) else 0)
    == rows.sum(row => minutes_on(row.value, spot_id, day))
  if first <= last {
    if day.day_number() == first {
      prove every row in rows {
        minutes_within(row.value, spot_id, first, last)
          == minutes_on(row.value, spot_id, day)
            + minutes_within(row.value, spot_id, first + 1, last)
      } by {
        time.epoch_day_round_trip(look_inside(row.value).day)
      }
    } else {
      prove every row in rows {
        minutes_within(row.value, spot_id, first, last)
          == minutes_within(row.value, spot_id, first + 1, last)
      } by {
        time.epoch_day_round_trip(look_inside(row.value).day)
      }
    }
  }
}
