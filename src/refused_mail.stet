// How a mail that the relay refused gets another try. The relay didn't deliver it, so that can't
// make a second copy.
//
// If the mailbox was full, the warning stays `waiting`. Otherwise the address may be wrong, so it's
// `refused` until a manager next saves the vessel. A manager who corrects the address during a try
// finds no refused warning yet, so the try has to notice the new address itself. The two take
// turns, so that whichever is second sees what the first saved.
import error
import sql
import server/db { Tx }
import server/row
import ./access { Vessels }
import ./callers { ForVessel }
import ./vessels { Vessel }
import ./warnings { Delivery }

// The library only gives the status in its message, as in "the mail was refused (552 5.2.2 at
// recipients)", which has none of the relay's own words. test/full_mailbox.py checks both of those.
pub fn is_mailbox_full(refusal: error.Error) -> Bool { "{refusal}".contains(" 5.2.2 ") }

// The manager's side. Call it in the transaction that saves the vessel.
pub fn queue_again(edit tx: Tx, vessel: ForVessel) {
  take_turn(edit tx, vessel.vessel_id)
  tx.execute("""
    update {access.warnings_of(vessel)} set delivery = {Delivery.waiting}, due_at = now()
    where delivery = {Delivery.refused}
    """)
}

// The try's side. Call it in the transaction that ends the try, and save the delivery it returns.
pub fn check_address(
  edit tx: Tx,
  rows: sql.Rows<Vessels>,
  vessel_id: Int,
  tried_address: Str,
  delivery: Delivery,
) -> Delivery {
  if delivery is :refused { take_turn(edit tx, vessel_id) }
  vessel = row.required(tx.find<Vessel>(rows, vessel_id))
  delivery_for(delivery, tried_address, vessel.skipper_email)
}

fn delivery_for(delivery: Delivery, tried_address: Str, current_address: Str) -> Delivery {
  // A mail that may have arrived isn't queued again, and no other is said to have arrived.
  claim if delivery is not :refused { result == delivery }
  claim if delivery is :refused { result is :refused | :waiting }

  // A warning is given up on only for the address that was tried, and isn't retried there forever.
  claim (result is :refused) == (delivery is :refused and tried_address == current_address)

  if delivery is :refused and tried_address != current_address { :waiting } else { delivery }
}

// The turn lasts until the transaction ends. The row is written, and not just locked, so that a
// request that began too early to see the refusal is run again.
fn take_turn(edit tx: Tx, vessel_id: Int) {
  tx.execute("""
    insert into {access.address_turns()} (vessel_id) values ({vessel_id})
    on conflict (vessel_id) do update set vessel_id = excluded.vessel_id
    """)
}
