// Mails each warning in the background, at most once.
//
// A warning is saved as `unconfirmed` just before the line that completes its mail is sent. So a
// crash before that point only delays it, and a crash after it can't lead to a second copy. It goes
// back to `waiting` only when it's certain that the relay didn't take it.
//
// Its transactions are at read committed, and rely on locks. Serializable ones would conflict with
// any request that reads warnings, and a long one, such as a change of days, would lose every time.
import error
import settings
import smtp
import sql { Row }
import time
import server/db { Tx }
import server/jobs
import server/jobs_sql
import server/mail
import server/row
import ./limits { Fraction }
import ./seasons { Season }
import ./vessels { Vessel }
import ./warnings { Delivery, Warning }
import ./access
import ./quotas
import ./units

pub unique type Mailer { relay: mail.Relay, sender: smtp.Address, database: db.Database }

pub fn Mailer.from_settings() -> Mailer {
  sender = settings.parsed("MAIL_FROM", text => smtp.Address.parse(text), "an email address")
    else fail settings.invalid("MAIL_FROM", "it isn't set")
  relay = mail.relay("SMTP")
  var database = db.open_from_settings(db.all_read_committed())
  database.set_max_connections(6)
  Mailer {
    relay: if settings.has("SMTP_LOGIN") { relay.with_login_from_env("SMTP_LOGIN") } else { relay },
    sender,
    database,
  }
}

pub fn Mailer.run(self) {
  // In the requests' pool, each database would keep closing the other's connections.
  with db.Pool = db.new_pool(), db.Db = @database {
    jobs_sql.run_due(
      "warnings",
      () => access.warnings_for_job(),
      "due_at",
      once_per: "id",
      begin,
      job => @send(job.value),
      save,
      jobs.Options { max_concurrent: 8, try_timeout: mail.try_timeout },
    )
  }
}

data Queued is Row { warning: Warning, tries: Int, declined_try: Int }
data Letter { warning_id: Int, try_number: Int, to: Text, subject: Text, text: Text }
data Outcome { try_number: Int, to: Text, delivery: Delivery }

fn begin(edit tx: Tx, queued: Queued, _was_cut_short: Bool) -> Letter? {
  // No mail is written for a warning that may already have arrived.
  claim if succeeds {
    (result is not none) == (queued.warning.delivery is :waiting)
  }

  (rows, warning) = (access.warnings_for_job(), queued.warning)
  if warning.delivery is not :waiting {
    tx.execute("update {rows} set due_at = null where id = {warning.id}")
    return none
  }

  try_number = queued.tries + 1
  tx.execute("update {rows} set tries = {try_number} where id = {warning.id}")
  vessel = row.required(tx.find<Vessel>(access.vessels_for_job(), warning.vessel_id))
  season = row.required(tx.find<Season>(access.seasons(), warning.season_id))
  Letter {
    warning_id: warning.id,
    try_number,
    to: vessel.skipper_email,
    subject: subject(warning, vessel.name, season.name),
    text: wording(warning, vessel.name, season.name),
  }
}

fn percent(fraction: Fraction) -> Text { "{"{fraction * 100}".without_trailing_zeros()}%" }

fn kilograms(weight: units.Kg) -> Text {
  "{weight.text().without_trailing_zeros().with_commas()} kg"
}

fn quota_name(warning: Warning) -> Text {
  if warning.scope == quotas.overall { "quota" } else { "{warning.scope} quota" }
}

fn subject(warning: Warning, vessel: Str, season: Str) -> Text {
  "{vessel} has reached {percent(warning.fraction)} of its {quota_name(warning)} for {season}"
}

fn wording(warning: Warning, vessel: Str, season: Str) -> Text {
  left = warning.limit_kg - warning.landed_kg
  standing = if left < 0 { "{kilograms(-left)} over" } else { "{kilograms(left)} left" }
  """
    {vessel} has landed {kilograms(warning.landed_kg)} of its {quota_name(warning)} of {kilograms(warning.limit_kg)} for {season}.
    That is {standing}, as of {time.date(warning.raised_at)}.

    Keep reporting every haul. A landing that crosses the quota is recorded and flagged.
    """
}

fn Mailer.send(self, letter: Letter) -> Outcome {
  address =
    smtp.Address.parse_international(letter.to) else panic("it was checked when it was saved")
  message = smtp.Mail {
    sender: smtp.Mailbox { name: "", address: @sender },
    to: [smtp.Mailbox { name: "", address }],
    subject: letter.subject,
    text: letter.text,
  }

  verdict = mail.try_send_smtp_if(@relay, "", message, confirm: () => mark_unconfirmed(letter))
  if verdict is :retry(e) | :busy(e) | :outcome_unknown(e) | :give_up(e, _) {
    Log.line("the relay didn't confirm warning {letter.warning_id}: {e}")
  }

  Outcome { try_number: letter.try_number, to: letter.to, delivery: delivery_after(verdict) }
}

// Only the latest try can do this, so a copy of the server that froze in an earlier one can't send.
fn mark_unconfirmed(letter: Letter) -> Bool {
  db.transaction(tx => {
    marked = tx.execute_and_count("""
      update {access.warnings_for_job()} set delivery = {Delivery.unconfirmed}
      where id = {letter.warning_id} and tries = {letter.try_number}
        and delivery = {Delivery.waiting}
      """)

    marked == 1
  })
}

fn delivery_after(verdict: error.Verdict<Text>) -> Delivery {
  // A mail that the relay took, or may have taken, is never in a state that's sent again.
  claim if verdict is :done(_) | :outcome_unknown(_) { result is :sent | :unconfirmed }

  // Nor is a mail said to be sent when it wasn't, or left untried when the relay only put it off.
  claim (result is :sent) == (verdict is :done(_))
  claim (result is :waiting)
    == (verdict is :retry(_) | :busy(_) or (verdict is :give_up(e, _) and is_mailbox_full(e)))

  match verdict {
    :done(_) => :sent
    :outcome_unknown(_) => :unconfirmed
    :give_up(refusal, _) => if is_mailbox_full(refusal) { :waiting } else { :refused }
    :retry(_) | :busy(_) => :waiting
  }
}

// The library only gives the status in its message, as in "the mail was refused (552 5.2.2 at
// recipients)", which has none of the relay's own words. test/full_mailbox.py checks both of those.
fn is_mailbox_full(refusal: error.Error) -> Bool { "{refusal}".contains(" 5.2.2 ") }

// A manager who corrects the address during a try finds no refused warning to queue again, so the
// try has to do that itself.
fn Outcome.delivery_for(self, current_address: Str) -> Delivery {
  // A mail that may have arrived isn't queued again, and no other is said to have arrived.
  claim if @delivery is not :refused { result == @delivery }
  claim if @delivery is :refused { result is :refused | :waiting }

  // A warning is given up on only for the address that was tried, and isn't retried there forever.
  claim (result is :refused) == (@delivery is :refused and @to == current_address)

  if @delivery is :refused and @to != current_address { :waiting } else { @delivery }
}

// The tries never stop, since a late warning is better than none.
fn wait_after(tries: Int) -> Duration { 30s * min(tries, 30) }

fn save(edit tx: Tx, found: Queued?, outcome: Outcome) {
  queued = found else panic("a warning is never deleted")
  if outcome.delivery is :refused { vessels.take_address_turn(edit tx, queued.warning.vessel_id) }
  vessel = row.required(tx.find<Vessel>(access.vessels_for_job(), queued.warning.vessel_id))
  delivery = outcome.delivery_for(vessel.skipper_email)
  due_at = if delivery is :waiting { some(Clock.now() + wait_after(queued.tries)) } else { none }

  // Without this, the database wouldn't let an unconfirmed warning be tried again.
  declined_try = if delivery is :waiting | :refused {
    outcome.try_number
  } else {
    queued.declined_try
  }

  tx.execute("""
    update {access.warnings_for_job()}
    set delivery = {delivery}, due_at = {due_at}, declined_try = {declined_try}
    where id = {queued.warning.id} and tries = {outcome.try_number}
    """)
}
