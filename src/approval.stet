// What an approval gives a family: a code to collect the find with, and a day to collect it by.
import clock
import time
import server/private_rows { Private }
import server/store
import ../share/words

pub const code_length = 6
pub const code_count = 1_000_000

pub data Code { number: Int } where 0 <= number < code_count

// A find's latest approval. It only counts while the find is promised, and is kept afterward so
// that the next code can differ. The code's owner is the family. An approval from before there were
// codes has no row.
pub data Approval { code: Private<Code>, collect_by: time.Date, is_reminder_past: Bool = false }

pub data ApprovalIndexes { reminders: store.Due }

// The reminder is at noon UTC, three days before the last day.
pub ApprovalIndexes is store.Indexes<Text, Approval> {
  fn add_keys(edit self, _find_id: Text, approved: Approval) {
    if approved.is_reminder_past { return }
    @reminders.add(approved.collect_by.start_of_day() - 3 * 24h + 12h)
  }
}

// An approval as its family sees it, and as rangers do.
pub data Slip { code: Text, collect_by: time.Date }
pub data Deadline { day: time.Date, is_overdue: Bool }

const days_to_collect = 14

pub fn deadline_after(approved_at: Moment) -> time.Date {
  claim result.day_number() == time.date(approved_at).day_number() + 14

  time.date(approved_at).plus_days(days_to_collect) else panic("the year 9999 is far off")
}

// The last time zone is 12 hours behind UTC.
pub fn has_ended_everywhere(day: time.Date, now: Moment) -> Bool {
  now >= day.start_of_day() + 24h + 12h
}

// Whenever it was approved, and wherever it lives, a family has two whole weeks.
pub proof fn nobody_is_rushed(approved_at: Moment, now: Moment) {
  require has_ended_everywhere(deadline_after(approved_at), now)
  claim now.ms() - approved_at.ms() > 14 * 24 * 60 * 60 * 1000
}

pub fn Code.digits(self) -> Text { @number.zero_pad(code_length) }

pub fn Code.is_typed_as(self, typed: Str) -> Bool { words.without_spaces(typed) == @digits() }

// A transaction can't draw random numbers, so two codes are drawn before it, in case the first
// turns out to be the find's last one.
pub data Draw { first: Code, spare: Code } where first.number != spare.number

pub fn draw() -> Draw {
  (first, other) = (clock.random_id(code_count), clock.random_id(code_count - 1))
  Draw {
    first: Code { number: first },
    spare: Code { number: if other < first { other } else { other + 1 } },
  }
}

pub fn Draw.code_after(self, last: Code?) -> Code {
  claim last != result

  if last == @first { @spare } else { @first }
}
