// Who is calling, and which rows they may reach. A statement takes each table from one of these
// functions, so a handler can't write to one without a caller who may.

import error
import json { Json }
import keys
import sql { Row }
import server/auth
import server/http { SignedIn, Staff }
import server/tables
import server/verbs

// ## Callers

// The library knows a role by its number, and takes the last for staff.
pub type Role = customer | designer | specialist | staff
pub Role is Json
pub Role is Row

// The first migration adds this account, which is staff.
const admin_id: Str = "1"

data TokenOwner is Row { id: Int, role: Role }

// The admin's token is a setting. Every other is stored, as its hash.
pub fn sign_in(request: http.SignInRequest, admin_token: keys.Key) -> auth.SignIn<Text> {
  proof = auth.verify_key("ADMIN_TOKEN", request.bearer(), admin_token) catch e {
    return auth.key_unavailable(e)
  }

  if proof is not none {
    return auth.by_proof_lookup(proof, _ => :found(copy admin_id, Int(Role.staff)))
  }

  auth.by_hash(request.bearer(), hash => {
    owner = Accounts.whole().find_by_token<TokenOwner>("token_hash", hash) else return :unknown
    :found("{owner.id}", Int(owner.role))
  })
}

// Staff may do whatever another role may.
fn require_role(caller: SignedIn<Text>, role: Role) {
  claim succeeds == (caller.role == Int(role) or caller.role == Int(Role.staff))

  if caller.role != Int(role) and caller.role != Int(Role.staff) { fail error.forbidden() }
}

pub check Specialist {}

pub Specialist is verbs.Caller<Text> {
  checks = ["specialist"]

  fn admit(take by: SignedIn<Text>, _: (), edit _tx: verbs.NoDatabase) -> Specialist {
    claim succeeds == (by.role == Int(Role.specialist) or by.role == Int(Role.staff))

    require_role(by, :specialist)
    Specialist {}
  }
}

pub check Designer { pub caller: SignedIn<Text> }

pub Designer is verbs.Caller<Text> {
  checks = ["designer"]

  fn admit(take by: SignedIn<Text>, _: (), edit _tx: verbs.NoDatabase) -> Designer {
    claim succeeds == (by.role == Int(Role.designer) or by.role == Int(Role.staff))

    require_role(by, :designer)
    Designer { caller: by }
  }
}

// ## Tables

pub type Accounts {}

Accounts is tables.OfMember {
  name = "account"
  member_column = "id"
}

pub fn accounts_for_staff(staff: Staff<Text>) -> sql.Writable<Accounts, sql.Everyone> {
  Accounts.whole().for_staff(staff)
}

pub type Fonts {}
Fonts is tables.Shared { name = "font" }

pub fn fonts(_: SignedIn<Text>) -> sql.Rows<Fonts> { Fonts.rows().read_only() }

pub fn fonts_for_staff(_: Staff<Text>) -> sql.Writable<Fonts, sql.Everyone> { Fonts.rows() }

pub type Languages {}
Languages is tables.Shared { name = "language" }

pub fn languages(_: SignedIn<Text>) -> sql.Rows<Languages> { Languages.rows().read_only() }

pub fn languages_for_specialist(_: Specialist) -> sql.Writable<Languages, sql.Everyone> {
  Languages.rows()
}
