// Mails each warning in the background, at most once.
//
// A try has four steps, and their order is what keeps a mail from going twice:
// 1. `begin_try` numbers the try and writes its letter, if the warning is still `waiting`.
// 2. `Mailer.send` gives the relay all of the mail but the line that completes it.
// 3. `mark_unconfirmed` saves the warning as `unconfirmed`, and only then is that line sent.
// 4. `save_outcome` saves the relay's answer. The warning goes back to `waiting` only if it's
//    certain that the relay didn't take it.
//
// So a crash before step 3 only delays the mail, and a crash after it can't lead to a second copy.
//
// These transactions are at read committed, and rely on locks. Serializable ones would conflict
// with any request that reads warnings, and a long one, such as a change of days, would lose every
// time.
import error
import settings
import smtp
import sql { Row }
import server/db { Tx }
import server/jobs
import server/jobs_sql
import server/mail
import server/row
import ./access
import ./refused_mail
import ./seasons { Season }
import ./vessels { Vessel }
import ./warnings { Delivery, Warning }
import ./wording

// Every try goes to one relay, and this is the job library's default for one peer. It's enough that
// a slow mail doesn't hold up the rest, and few enough not to flood the relay.
const max_tries_at_once = 8

// A pool keeps two for statements outside a transaction, which leaves four for the tries. They can
// share those, since no try holds one while it waits for the relay. README.md gives this number.
const max_connections = 6

pub unique type Mailer { relay: mail.Relay, sender: smtp.Address, database: db.Database }

pub fn Mailer.from_settings() -> Mailer {
  sender = settings.parsed("MAIL_FROM", text => smtp.Address.parse(text), "an email address")
    else fail settings.invalid("MAIL_FROM", "it isn't set")
  relay = mail.relay("SMTP")
  var database = db.open_from_settings(db.all_read_committed())
  database.set_max_connections(max_connections)
  Mailer {
    relay: if settings.has("SMTP_LOGIN") { relay.with_login_from_env("SMTP_LOGIN") } else { relay },
    sender,
    database,
  }
}

pub fn Mailer.run(self) {
  // In the requests' pool, each database would keep closing the other's connections.
  with db.Pool = db.new_pool(), db.Db = @database {
    jobs_sql.run_due(
      "warnings",
      () => access.warnings_for_job(),
      "due_at",
      once_per: "id",
      begin_try,
      job => @send(job.value),
      save_outcome,
      jobs.Options { max_concurrent: max_tries_at_once, try_timeout: mail.try_timeout },
    )
  }
}

// ## One try

data Queued is Row { warning: Warning, tries: Int, declined_try: Int }
data Letter { warning_id: Int, try_number: Int, to: Text, subject: Text, text: Text }
data Outcome { try_number: Int, to: Text, delivery: Delivery }

fn begin_try(edit tx: Tx, queued: Queued, _was_cut_short: Bool) -> Letter? {
  // No mail is written for a warning that may already have arrived.
  claim if succeeds {
    (result is not none) == (queued.warning.delivery is :waiting)
  }

  (rows, warning) = (access.warnings_for_job(), queued.warning)
  if warning.delivery is not :waiting {
    tx.execute("update {rows} set due_at = null where id = {warning.id}")
    return none
  }

  try_number = queued.tries + 1
  tx.execute("update {rows} set tries = {try_number} where id = {warning.id}")
  vessel = row.required(tx.find<Vessel>(access.vessels_for_job(), warning.vessel_id))
  season = row.required(tx.find<Season>(access.seasons(), warning.season_id))
  Letter {
    warning_id: warning.id,
    try_number,
    to: vessel.skipper_email,
    subject: wording.subject(warning, vessel.name, season.name),
    text: wording.body(warning, vessel.name, season.name),
  }
}

fn Mailer.send(self, letter: Letter) -> Outcome {
  address =
    smtp.Address.parse_international(letter.to) else panic("it was checked when it was saved")
  message = smtp.Mail {
    sender: smtp.Mailbox { name: "", address: @sender },
    to: [smtp.Mailbox { name: "", address }],
    subject: letter.subject,
    text: letter.text,
  }

  verdict = mail.try_send_smtp_if(@relay, "", message, confirm: () => mark_unconfirmed(letter))
  if verdict is :retry(e) | :busy(e) | :outcome_unknown(e) | :give_up(e, _) {
    Log.line("the relay didn't confirm warning {letter.warning_id}: {e}")
  }

  Outcome { try_number: letter.try_number, to: letter.to, delivery: delivery_after(verdict) }
}

// Only the latest try can do this, so a copy of the server that froze in an earlier one can't send.
fn mark_unconfirmed(letter: Letter) -> Bool {
  db.transaction(tx => {
    marked = tx.execute_and_count("""
      update {access.warnings_for_job()} set delivery = {Delivery.unconfirmed}
      where id = {letter.warning_id} and tries = {letter.try_number}
        and delivery = {Delivery.waiting}
      """)

    marked == 1
  })
}

fn delivery_after(verdict: error.Verdict<Text>) -> Delivery {
  // A mail that the relay took, or may have taken, is never in a state that's sent again.
  claim if verdict is :done(_) | :outcome_unknown(_) { result is :sent | :unconfirmed }

  // Nor is a mail said to be sent when it wasn't, or left untried when the relay only put it off.
  claim (result is :sent) == (verdict is :done(_))
  claim (result is :waiting)
    == (verdict is :retry(_) | :busy(_)
      or (verdict is :give_up(e, _) and refused_mail.is_mailbox_full(e)))

  match verdict {
    :done(_) => :sent
    :outcome_unknown(_) => :unconfirmed
    :give_up(refusal, _) => if refused_mail.is_mailbox_full(refusal) { :waiting } else { :refused }
    :retry(_) | :busy(_) => :waiting
  }
}

// The tries never stop, since a late warning is better than none.
fn wait_after(tries: Int) -> Duration { 30s * min(tries, 30) }

// A try that a later one has overtaken changes nothing.
fn save_outcome(edit tx: Tx, found: Queued?, outcome: Outcome) {
  queued = found else panic("a warning is never deleted")
  (vessel_rows, vessel_id) = (access.vessels_for_job(), queued.warning.vessel_id)
  delivery =
    refused_mail.check_address(edit tx, vessel_rows, vessel_id, outcome.to, outcome.delivery)
  due_at = if delivery is :waiting { some(Clock.now() + wait_after(queued.tries)) } else { none }

  // Without this, the database wouldn't let an unconfirmed warning be tried again.
  declined_try = if delivery is :waiting | :refused {
    outcome.try_number
  } else {
    queued.declined_try
  }

  tx.execute("""
    update {access.warnings_for_job()}
    set delivery = {delivery}, due_at = {due_at}, declined_try = {declined_try}
    where id = {queued.warning.id} and tries = {outcome.try_number}
    """)
}
