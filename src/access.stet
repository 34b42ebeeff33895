// Who is calling, and which rows they may reach. A statement takes each table from one of these
// functions, and the library adds the owner's condition, so a handler can't forget it.

import error
import json { Json }
import keys
import sql { Row }
import server/auth
import server/db { Tx }
import server/http { SignedIn, Staff }
import server/owned
import server/row_ids
import server/tables { Admits, OfTenant }
import server/verbs

// ## Callers

// In order of rank, since the library knows a role by its number.
pub type Role = member | staff
pub Role is Json
pub Role is Row

// The first migration adds this account, which is staff.
pub const admin_id = 1

data TokenOwner is Row { id: Int, role: Role }

// The admin's only token is a setting. Every other account's is stored, as its hash.
pub fn sign_in(request: http.SignInRequest, admin_token: keys.Key) -> auth.SignIn<Text> {
  proof = auth.verify_key("ADMIN_TOKEN", request.bearer(), admin_token) catch e {
    return auth.key_unavailable(e)
  }

  if proof is not none {
    return auth.by_proof_lookup(proof, _ => :found("{admin_id}", Int(Role.staff)))
  }

  auth.by_hash(request.bearer(), hash => {
    owner = Accounts.whole().find_by_token<TokenOwner>("token_hash", hash) else return :unknown
    if owner.id == admin_id { return :unknown }
    :found("{owner.id}", Int(owner.role))
  })
}

// What a member does on one game. A viewer changes nothing, and a producer may do everything.
pub type GameRole = viewer | tester | designer | producer
pub GameRole is Json
pub GameRole is Row

data Membership is Row { role: GameRole }
pub type Seats = tables.Seats<Membership>

// Someone who belongs to the game in the path. Anyone else gets 404.
pub check Member { game: owned.Tenant, role: GameRole, pub readonly account: Text }

data InGame { game: Text }

pub Member is verbs.Caller<Text> {
  checks = ["member"]
  fn admit(take by: SignedIn<Text>, given: InGame, edit tx: Tx) -> Member {
    (game, found) = Seats.admit_in(edit tx, by.owner(), given.game)
    Member { game, role: found.role, account: by.id }
  }
}

fn Member.must_be(self, roles: [GameRole]) {
  if not roles.has(@role) { fail error.forbidden("a {@role} may not do that") }
}

// ## Tables

pub type Accounts {}

Accounts is tables.OfMember {
  name = "account"
  member_column = "id"
}

// Each game is a tenant, with members of its own.
pub type Games {}

Games is tables.OfTenant {
  name = "game"
  tenant_column = "id"
}

pub Games is row_ids.Table {
  fn column() -> row_ids.Column { Games.whole().ids_in("id") }
}

pub type Abilities {}

Abilities is tables.OfTenant {
  name = "ability"
  tenant_column = "game_id"
}

pub type Builds {}

Builds is tables.OfTenant {
  name = "build"
  tenant_column = "game_id"
}

pub type Scenes {}

Scenes is tables.OfTenant {
  name = "scene"
  tenant_column = "game_id"
}

pub type Playtests {}

Playtests is tables.OfTenant {
  name = "playtest"
  tenant_column = "game_id"
}

pub type CarriedDemands {}

CarriedDemands is tables.OfTenant {
  name = "carried"
  tenant_column = "game_id"
  outlives = ["recorded_in"]  // Deleting that build changes no other.
}

pub type Options {}

Options is tables.OfTenant {
  name = "build_option"
  tenant_column = "game_id"
  outlives = ["name"]  // It has the same type as a build's or an ability's, but refers to neither.
}

pub type Profiles {}

Profiles is tables.OfTenant {
  name = "profile"
  tenant_column = "game_id"
  outlives = ["name"]  // As for an option.
}

// ## Who reaches which rows

pub fn accounts_for_staff(staff: Staff<Text>) -> sql.Writable<Accounts, sql.Everyone> {
  Accounts.whole().for_staff(staff)
}

// Whoever adds a game is its first producer. Returns the place for the game's own row.
pub fn new_game(edit tx: Tx, user: SignedIn<Text>) -> sql.Writable<Games> {
  Games.writable(owned.create_tenant(edit tx, user.owner(), GameRole.producer.name))
}

// Tells only whether there's such an account, so that a seat isn't kept for whoever gets its id.
pub fn account_exists(edit tx: Tx, member: Member, id: Int) -> Bool {
  member.must_be([:producer])
  tx.one<Int>("select id from {Accounts.whole().any_owner_read<AccountId>("id = {id}")}")
    is not none
}

data AccountId is Row { id: Int }

pub fn games_of(user: SignedIn<Text>) -> sql.Rows<Games> {
  Games.readable_in(Seats.tenants_of(user.owner()))
}

pub fn editable_game(member: Member) -> sql.Writable<Games> {
  member.must_be([:producer])
  Games.writable(member.game)
}

pub fn seats(member: Member) -> sql.Rows<Seats> { Seats.readable(member.game) }

pub fn editable_seats(member: Member) -> sql.Writable<Seats> {
  member.must_be([:producer])
  Seats.writable(member.game)
}

pub fn abilities(member: Member) -> sql.Rows<Abilities> { Abilities.readable(member.game) }

pub fn editable_abilities(member: Member) -> sql.Writable<Abilities> {
  member.must_be([:tester, :designer, :producer])
  Abilities.writable(member.game)
}

pub fn builds(member: Member) -> sql.Rows<Builds> { Builds.readable(member.game) }
pub fn scenes(member: Member) -> sql.Rows<Scenes> { Scenes.readable(member.game) }

pub fn editable_layouts(member: Member) -> (sql.Writable<Builds>, sql.Writable<Scenes>) {
  member.must_be([:designer, :producer])
  (Builds.writable(member.game), Scenes.writable(member.game))
}

pub fn deletable_builds(member: Member) -> sql.Writable<Builds> {
  member.must_be([:producer])
  Builds.writable(member.game)
}

pub fn playtests(member: Member) -> sql.Rows<Playtests> { Playtests.readable(member.game) }

pub fn editable_playtests(member: Member) -> sql.Writable<Playtests> {
  member.must_be([:tester, :producer])
  Playtests.writable(member.game)
}

pub fn carried(member: Member) -> sql.Rows<CarriedDemands> { CarriedDemands.readable(member.game) }

// Demands are carried by whoever starts a build, and then never change.
pub fn addable_carried(member: Member) -> sql.Writable<CarriedDemands> {
  member.must_be([:designer, :producer])
  CarriedDemands.writable(member.game)
}

pub fn options(member: Member) -> sql.Rows<Options> { Options.readable(member.game) }

pub fn editable_options(member: Member) -> sql.Writable<Options> {
  member.must_be([:designer, :producer])
  Options.writable(member.game)
}

pub fn profiles(member: Member) -> sql.Writable<Profiles> {
  member.must_be([:producer])
  Profiles.writable(member.game)
}
