// Emails a family when a find joins its short list, or when its claim is decided. A thing that's
// missed on Sunday is often not found until Tuesday, and nobody should have to keep checking.
import error
import json { Json }
import smtp
import time
import server/backend { Staff, Tx }
import server/jobs
import server/mail
import ./access
import ./approval { Approval }
import ./campground { Campground }
import ./dates
import ./family_claim { ClaimKey, Outcome }
import ./history
import ./mail_settings { Mailer }
import ./matching
import ./shipment { Parcel }
import ./state { database, State }
import ./suggestions

// A job has only the ids, and its email says how things stand when it's sent. A reminder also has
// its deadline, so that one that's held up isn't sent for a later approval.
data News { report_id: Text, find_id: Text, reminder_of: time.Date? = none }

News is Json { is_saved = true }

data Outbox {}

Outbox is jobs.Queue {
  name = "news"
  Value = News
}

pub fn tell(edit tx: Tx, report_ids: [Text], find_id: Str) {
  for report_id in report_ids { Outbox {}.add(edit tx, find_id, News { report_id, find_id }) }
}

// Runs until the server stops.
pub fn queue_reminders() {
  jobs.when_due(database, db => db.approvals.times(it => it.reminders), remind)
}

fn remind(edit db: State, edit tx: Tx, find_id: Str) {
  approved = db.approvals.get(find_id) else panic("a row that's due is there")
  db.approvals.put(find_id, Approval { ..approved, is_reminder_past: true })
  if not is_to_be_collected_by(db, find_id, approved.collect_by) { return }
  sent = db.claims.get((find_id, approved.code.owner)) else panic("it was promised for a claim")
  reminder = News { report_id: sent.report_id, find_id, reminder_of: approved.collect_by }
  Outbox {}.add(edit tx, find_id, reminder)
}

fn is_to_be_collected_by(db: State, find_id: Str, day: time.Date) -> Bool {
  access.present_approval(db, find_id)?.collect_by == day and not db.shipments.has(find_id)
}

spec fn is_found_since_last_had(db: State, report_id: Text, find_id: Str) -> Bool {
  db.reports.row(report_id) is some(saved)
    and db.finds.row(find_id) is some(found)
    and found.notice.found_on >= saved.loss.last_had
}

// Returns the ids of the reports that have this find on their short lists.
pub fn audience(db: State, staff: Staff, find_id: Str) -> List<Text> {
  claim if succeeds {
    every id in result { is_found_since_last_had(db, id, find_id) }
  }

  notice = access.find(db, staff, find_id).notice
  access.all_reports(db, staff)
    .filter(((_, saved)) => matching.could_be_theirs(saved.loss, notice))
    .map(((id, saved)) => (copy id, suggestions.for_report(db, id, saved)))
    .filter(((_, listed)) => listed.any(it => it.find_id == find_id))
    .map(((id, _)) => copy id)
}

// Returns the ids of the reports whose claims were still open when this find left the shelf.
pub fn unlucky(db: State, staff: Staff, find_id: Str) -> List<Text> {
  access.claims_on(db, staff, find_id)
    .map(((key, saved)) => (copy saved.report_id, access.outcome_of(db, key, saved)))
    .filter(((_, outcome)) => outcome is :unavailable)
    .map(((id, _)) => copy id)
}

// Runs until the server stops. account_mail.stet logs what's wrong with the settings.
pub fn send_queued() {
  (mailer, site_url) = (mail_settings.mailer(), mail_settings.site_url()) catch _ { return }
  Outbox {}.run_calls(database, :one_peer, job => send(mailer, site_url, job.value))
}

const subject = "News about your lost item"

fn send(mailer: Mailer, site_url: Href, news: News) {
  // Nothing is added to the letter but a link, so what's proved of letters is true of the mail.
  claim before mail.try_send_smtp(_, _, sent) {
    last write_letter returned some(written)
      and sent.subject == subject
      and sent.text == with_link(written, site_url, news.report_id)
  }

  letter =
    write_letter(database.state(), news.report_id, news.find_id, news.reminder_of) else return
  member = database.members().get(letter.family_id) else return
  if member.disabled { return }
  address =
    smtp.Address.parse_international(member.name) else fail jobs.give_up(error.other("bad address"))
  message = smtp.Mail {
    sender: smtp.Mailbox { name: "Campground Lost and Found", address: mailer.sender },
    to: [smtp.Mailbox { name: "", address }],
    subject,
    text: with_link(letter, site_url, news.report_id),
  }

  jobs.require_sent(mail.try_send_smtp(mailer.relay, "", message))
}

pub data Letter { family_id: Text, text: Text }

fn with_link(letter: Letter, site_url: Href, report_id: Str) -> Text {
  link: Href = "{site_url}/reports/{report_id}"
  "{letter.text}\n\n{link}\n"
}

// Returns none if there's no longer anything to say.
pub fn write_letter(db: State, report_id: Text, find_id: Text, reminder_of: time.Date?) -> Letter? {
  claim never uses access.withheld
  claim if result is some(letter) { db.reports.row(report_id)?.family_id == letter.family_id }

  // Any code or address in it is that family's.
  claim before access.own_slip(_, id, _) { db.reports.row(report_id)?.family_id == id }
  claim before access.own_parcel(_, id, _) { db.reports.row(report_id)?.family_id == id }

  // Either date may have been corrected since the job was queued. A family only hears of a find
  // that's too early if it has already claimed it, and then isn't told that it could be theirs.
  claim if result is some(letter) and not is_found_since_last_had(db, report_id, find_id) {
    db.claims.row((find_id, letter.family_id)) is not none and about_claim returned some(_)
  }

  // The same goes for a find whose details they could have seen as a ranger.
  claim if result is some(letter) and db.was_ranger_since_posting(letter.family_id, find_id) {
    db.claims.row((find_id, letter.family_id)) is not none and about_claim returned some(_)
  }

  // The mail links to this report, so any claim that it speaks of has to be there.
  claim if result is some(letter) and db.claims.row((find_id, letter.family_id)) is some(sent) {
    sent.report_id == report_id
  }

  if reminder_of is some(day) and not is_to_be_collected_by(db, find_id, day) { return none }
  saved = try db.reports.get(report_id)
  notice = (try db.finds.get(find_id)).notice
  campground = access.known_campground(db, notice.campground_id)
  key = (copy find_id, copy saved.family_id)
  opening: Text = if db.claims.get(key) is some(sent) {
    // They may have claimed it, perhaps for another lost item, before the news of it could be sent.
    if sent.report_id != report_id { return none }
    outcome = access.outcome_of(db, key, sent)
    if outcome is :waiting and not history.has_ruling(db, find_id, saved.family_id) { return none }
    try about_claim(db, key, outcome, campground, is_reminder: reminder_of is not none)
  } else {
    if saved.dismissed.has(find_id) { return none }
    _ = access.suggested_notice(db, report_id, saved, find_id) catch _ { return none }
    "Something has turned up that could be yours."
  }

  Letter {
    family_id: saved.family_id,
    text: "{opening}\n\n{notice.description}, found at {campground.name}",
  }
}

fn about_claim(
  db: State,
  key: ClaimKey,
  outcome: Outcome,
  campground: Campground,
  is_reminder: Bool,
) -> Text? {
  match outcome {
    :approved if is_reminder =>
      "This is a reminder that your find is waiting. {how_to_get_it(db, key, campground)}"
    :approved => "Your claim is approved! {how_to_get_it(db, key, campground)}"
    :declined => "A ranger doesn't think that this one is yours."
    :not_collected => "Your claim is now marked \"Not collected\", since the deadline has passed. The find may go to someone else. If you still want it, tell the campground."
    :waiting => "The rangers are taking another look at your claim."
    :paused => "The rangers are taking another look at your claim, but you've closed your report. Reopen it if you want this find."
    :unavailable => "A find that you claimed is no longer available."
    :collected => about_parcel(try access.own_parcel(db, key.1, key.0))
    :withdrawn => none
  }
}

fn about_parcel(parcel: Parcel) -> Text {
  opening: Text = "Your find has been shipped to:\n{parcel.address}"
  number = parcel.tracking else return opening
  "{opening}\n\nIts tracking number is {number}."
}

fn how_to_get_it(db: State, key: ClaimKey, campground: Campground) -> Text {
  var text = "To collect it: {campground.pickup}"
  if access.own_slip(db, key.1, key.0) is some(slip) {
    text.add("\n\nYour pickup code is {slip.code}. Anyone who has it can collect for you.")
    text.add(" Please collect by {dates.in_words(slip.collect_by)}.")
  }

  if db.shipments.has(key.0) {
    text.add("\n\nYou've asked for it to be shipped, so you don't have to come.")
  } else if campground.ships {
    text.add("\n\nOr follow the link below to have it shipped.")
  }

  text
}
