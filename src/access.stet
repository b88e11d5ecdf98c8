// Which rows each caller may reach. A statement takes each table from one of these functions, so a
// handler can't forget whose rows they are.
import sql
import server/row_ids
import server/tables
import ./callers { Analyst, ForVessel, Manager, Viewer }

// A manager sees all of the rows, and a skipper only those that are their vessel's.
fn seen_by<T: sql.Named>(
  viewer: Viewer,
  rows: sql.Writable<T, sql.Everyone>,
  is_of_vessel: fn(Int) -> sql.Where<T>,
) -> sql.Rows<T> {
  id = viewer.only_vessel else return rows.read_only()
  rows.where(is_of_vessel(id)).read_only()
}

pub type Accounts {}
Accounts is tables.Shared { name = "account" }

pub Accounts is row_ids.Table {
  Key = Int
  fn column() -> row_ids.Column { Accounts.whole().ids_in("id") }
}

pub fn accounts(_: Manager) -> sql.Writable<Accounts, sql.Everyone> { Accounts.rows() }

// These two come before there's a caller. package.stet lets only sign_in.stet use them.
pub fn accounts_for_sign_in() -> sql.Rows<Accounts> { Accounts.rows().read_only() }

pub fn account_with_token<R: sql.Row + Owned>(token_hash: [u8; 32]) -> R? {
  Accounts.whole().find_by_token<R>("token_hash", token_hash)
}

pub type Gears {}
Gears is tables.Shared { name = "gear" }

pub fn gears() -> sql.Rows<Gears> { Gears.rows().read_only() }

pub fn gears_to_edit(_: Manager) -> sql.Writable<Gears, sql.Everyone> { Gears.rows() }

pub type Vessels {}
Vessels is tables.Shared { name = "vessel" }

pub Vessels is row_ids.Table {
  Key = Int
  fn column() -> row_ids.Column { Vessels.whole().ids_in("id") }
}

pub fn vessels(_: Manager) -> sql.Writable<Vessels, sql.Everyone> { Vessels.rows() }

pub fn visible_vessels(viewer: Viewer) -> sql.Rows<Vessels> {
  seen_by(viewer, Vessels.rows(), id => "id = {id}")
}

pub type AddressTurns {}
AddressTurns is tables.Shared { name = "address_turn" }

// These rows are only locks, for refused_mail.stet, so they need no caller.
pub fn address_turns() -> sql.Writable<AddressTurns, sql.Everyone> { AddressTurns.rows() }

pub type Hauls {}

Hauls is tables.Shared {
  name = "haul"
  fixed = ["vessel_id"]
}

pub Hauls is row_ids.Table {
  Key = Int
  fn column() -> row_ids.Column { Hauls.whole().ids_in("id") }
}

// Quotas, landings and rates take their hauls from here, so none can count a void one.
fn counted_hauls() -> sql.Writable<Hauls, sql.Everyone> { Hauls.rows().where("voided_at is null") }

pub fn hauls_of(vessel: ForVessel) -> sql.Writable<Hauls, sql.Everyone> {
  counted_hauls().restrict_to("vessel_id = {vessel.vessel_id}")
}

pub fn hauls_to_void(_: Manager) -> sql.Writable<Hauls, sql.Everyone> { Hauls.rows() }

pub fn visible_hauls(viewer: Viewer) -> sql.Rows<Hauls> {
  seen_by(viewer, Hauls.rows(), id => "vessel_id = {id}")
}

pub fn visible_counted_hauls(viewer: Viewer) -> sql.Rows<Hauls> {
  seen_by(viewer, counted_hauls(), id => "vessel_id = {id}")
}

// Every vessel's. Nothing that's made from these may say which vessel a haul is from.
pub fn hauls_for_rates(_: Analyst) -> sql.Rows<Hauls> { counted_hauls().read_only() }

pub type Seasons {}
Seasons is tables.Shared { name = "season" }

pub Seasons is row_ids.Table {
  Key = Int
  fn column() -> row_ids.Column { Seasons.whole().ids_in("id") }
}

pub fn seasons() -> sql.Rows<Seasons> { Seasons.rows().read_only() }

pub fn seasons_to_edit(_: Manager) -> sql.Writable<Seasons, sql.Everyone> { Seasons.rows() }

pub type Quotas {}

Quotas is tables.Shared {
  name = "quota"
  fixed = ["vessel_id", "season_id"]
}

pub fn quotas_of(vessel: ForVessel) -> sql.Writable<Quotas, sql.Everyone> {
  Quotas.rows().restrict_to("vessel_id = {vessel.vessel_id}")
}

pub fn visible_quotas(viewer: Viewer) -> sql.Rows<Quotas> {
  seen_by(viewer, Quotas.rows(), id => "vessel_id = {id}")
}

pub type SpeciesQuotas {}

SpeciesQuotas is tables.Shared {
  name = "species_quota"
  fixed = ["vessel_id", "season_id", "species"]
}

pub fn species_quotas_of(vessel: ForVessel) -> sql.Writable<SpeciesQuotas, sql.Everyone> {
  SpeciesQuotas.rows().restrict_to("vessel_id = {vessel.vessel_id}")
}

pub fn visible_species_quotas(viewer: Viewer) -> sql.Rows<SpeciesQuotas> {
  seen_by(viewer, SpeciesQuotas.rows(), id => "vessel_id = {id}")
}

pub type SpeciesLandings {}

SpeciesLandings is tables.Shared {
  name = "species_landing"
  fixed = ["vessel_id", "season_id", "species", "haul_id", "landed_kg"]
}

pub fn species_landings_of(vessel: ForVessel) -> sql.Writable<SpeciesLandings, sql.Everyone> {
  SpeciesLandings.rows().restrict_to("vessel_id = {vessel.vessel_id}")
}

pub fn visible_species_landings(viewer: Viewer) -> sql.Rows<SpeciesLandings> {
  seen_by(viewer, SpeciesLandings.rows(), id => "vessel_id = {id}")
}

pub type Warnings {}

Warnings is tables.Shared {
  name = "warning"
  fixed = ["vessel_id", "season_id", "species", "fraction"]
}

pub fn warnings_of(vessel: ForVessel) -> sql.Writable<Warnings, sql.Everyone> {
  Warnings.rows().restrict_to("vessel_id = {vessel.vessel_id}")
}

pub fn visible_warnings(viewer: Viewer) -> sql.Rows<Warnings> {
  seen_by(viewer, Warnings.rows(), id => "vessel_id = {id}")
}

// These two have no caller. package.stet lets only mailer.stet use them.
pub fn warnings_for_job() -> sql.Writable<Warnings, sql.Everyone> { Warnings.rows() }

pub fn vessels_for_job() -> sql.Rows<Vessels> { Vessels.rows().read_only() }
