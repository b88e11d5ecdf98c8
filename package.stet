stet 55 sha384:26ddffcae810c9e652173bd82c143449b901fbec22662ef3d37be99e9c436ea6b13803723d2f2c6d0cbd96cded67af8a

// All that this program may access.
limits src/main.stet
  may listen on ($HOST or 127.0.0.1):($PORT or 8080)
  may connect to $DATABASE_URL
  may connect to $SMTP

  // One file says which rows a statement can reach. Plain SQL can reach any.
  only src/access may use server/tables
  only src/mailer may use src/access.warnings_for_job, src/access.vessels_for_job
  only src/refused_mail may use src/access.address_turns
  only src/sign_in may use src/access.accounts_for_sign_in, src/access.account_with_token
  only src/callers, src/refusals may use src/sign_in.check_again
  nobody may use db.unchecked

  // A write to the ledger from anywhere else could leave out a flag or a warning.
  only src/quotas may use src/ledger.stet

  // Mail from anywhere else would go round the mailer's guard against a second copy.
  only src/mailer may use server/mail

  // The library's own verbs ignore a stray query parameter.
  only src/routes may use verbs.Verbs.read, verbs.Verbs.query, verbs.Verbs.stream, verbs.Verbs.change
