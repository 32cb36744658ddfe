// Who is calling, and which rows they may reach. A statement takes each table from one of these
// functions, so a handler can reach only what its kind of caller may.

import error
import json { Json }
import keys
import sql { Everyone, Row, Rows, Writable }
import server/auth
import server/db { Tx }
import server/http
import server/row_ids
import server/tables
import server/verbs
import ./money { Money }
import ./scoring { Place }

// ## Callers

// In order of rank, since the library knows a role by its number.
pub type Role = judge | member | secretary
pub Role is Json
pub Role is Row

// The account that a request signed in to. There's no `token_hash` if it used ADMIN_TOKEN.
pub type Bearer { account_id: Int, token_hash: [u8; 32]? }

fn Bearer.name(self) -> Text { "{@account_id}" }

// A token can be replaced after its request has signed in. So each kind of caller who can write is
// checked again, in the request's own transaction.
fn Bearer.require_current(self, edit tx: Tx) {
  hash = @token_hash else return
  if tx.one<Int>("select id from {Accounts.rows()} where token_hash = {hash}") != @account_id {
    fail error.new(401, "That token has been replaced.", code: "token_replaced")
  }
}

// Anyone who has signed in, including a judge. It reaches no table that can be written.
pub type User = http.SignedIn<Bearer>

pub check Secretary { id: Int }

pub Secretary is verbs.Caller<Bearer> {
  checks = ["current token"]
  fn admit(take by: http.Staff<Bearer>, _given: (), edit tx: Tx) -> Secretary {
    by.id.require_current(edit tx)
    Secretary { id: by.id.account_id }
  }
}

// A member or a secretary. These are the people who may be shown whose an exhibit is.
pub check Insider { id: Int, is_secretary: Bool }

pub Insider is verbs.Caller<Bearer> {
  checks = ["current token", "not a judge"]
  role = Int(Role.member)
  fn admit(take by: User, _given: (), edit tx: Tx) -> Insider {
    by.id.require_current(edit tx)
    Insider { id: by.id.account_id, is_secretary: by.role == Int(Role.secretary) }
  }
}

pub fn as_insider(secretary: Secretary) -> Insider {
  Insider { id: secretary.id, is_secretary: true }
}

pub fn is_judge(user: User) -> Bool { user.role == Int(Role.judge) }

pub check Judge {}

// A higher rank isn't enough, since members and secretaries can see names.
pub Judge is verbs.Caller<Bearer> {
  checks = ["current token", "judge"]
  fn admit(take by: User, _given: (), edit tx: Tx) -> Judge {
    if not is_judge(by) { fail error.forbidden() }
    by.id.require_current(edit tx)
    Judge {}
  }
}

// A judge or a secretary. Only through `secretary`, which is none for a judge, does it reach
// anything that says whose an exhibit is.
pub check Official { pub readonly secretary: Secretary? }

pub Official is verbs.Caller<Bearer> {
  checks = ["current token", "not a member"]
  fn admit(take by: User, _given: (), edit tx: Tx) -> Official {
    if not (is_judge(by) or by.role == Int(Role.secretary)) { fail error.forbidden() }
    by.id.require_current(edit tx)
    Official { secretary: if is_judge(by) { none } else { Secretary { id: by.id.account_id } } }
  }
}

pub fn as_official(_: Judge) -> Official { Official { secretary: none } }

// The first migration adds this account, which is a secretary's.
pub const admin_id = 1

data TokenOwner is Row { id: Int, role: Role }

// The first secretary's token is a setting. Every other is stored, as its hash.
pub fn sign_in(request: http.SignInRequest, admin_token: keys.Key) -> auth.SignIn<Bearer> {
  proof = auth.verify_key("ADMIN_TOKEN", request.bearer(), admin_token) catch e {
    return auth.key_unavailable(e)
  }

  if proof is not none {
    admin = Bearer { account_id: admin_id, token_hash: none }
    return auth.by_proof_lookup_with_id(proof, _ => :found(admin, Int(Role.secretary)), Bearer.name)
  }

  auth.by_hash_with_id(request.bearer(), hash => {
    owner = Accounts.whole().find_by_token<TokenOwner>("token_hash", hash) else return :unknown
    :found(Bearer { account_id: owner.id, token_hash: hash }, Int(owner.role))
  }, Bearer.name)
}

// ## Accounts

pub type Accounts {}

Accounts is tables.Shared {
  name = "account"
  fixed = ["role"]
}

pub Accounts is row_ids.Table {
  Key = Int
  fn column() -> row_ids.Column { Accounts.whole().ids_in("id") }
}

pub fn accounts(_: Secretary) -> Writable<Accounts, Everyone> { Accounts.rows() }

pub data Member is Row { id: Int, name: Text, born: Int? }

// Only members exhibit.
pub fn members(_: Insider) -> Rows<Member> {
  "select id, name, born from {Accounts.rows()} where role = 'member'"
}

// ## Classes

pub type Classes {}
Classes is tables.Shared { name = "class" }

pub Classes is row_ids.Table {
  Key = Int
  fn column() -> row_ids.Column { Classes.whole().ids_in("id") }
}

pub fn classes() -> Rows<Classes> { Classes.rows().read_only() }
pub fn editable_classes(_: Secretary) -> Writable<Classes, Everyone> { Classes.rows() }

// ## Shows

pub type Shows {}
Shows is tables.Shared { name = "show" }

pub Shows is row_ids.Table {
  Key = Int
  fn column() -> row_ids.Column { Shows.whole().ids_in("id") }
}

pub fn shows() -> Rows<Shows> { Shows.rows().read_only() }
pub fn editable_shows(_: Secretary) -> Writable<Shows, Everyone> { Shows.rows() }

pub type ShowClasses {}

ShowClasses is tables.Shared {
  name = "show_class"
  fixed = ["show_id", "class_id"]
}

pub fn show_classes() -> Rows<ShowClasses> { ShowClasses.rows().read_only() }
pub fn editable_show_classes(_: Secretary) -> Writable<ShowClasses, Everyone> { ShowClasses.rows() }

// ## Exhibits

pub type Exhibits {}

Exhibits is tables.Shared {
  name = "exhibit"
  fixed = ["show_id", "class_id", "number", "member_id"]
}

pub fn all_exhibits(_: Secretary) -> Writable<Exhibits, Everyone> { Exhibits.rows() }

// A member's own, or everyone's for a secretary.
pub fn exhibits(insider: Insider) -> Writable<Exhibits, Everyone> {
  if insider.is_secretary { return Exhibits.rows() }
  Exhibits.rows().restrict_to("member_id = {insider.id}")
}

// Whom an entry is for. Members enter for themselves, and a secretary for whoever is `named`.
pub fn entrant(insider: Insider, named: Int?) -> Int {
  if insider.is_secretary { return error.check_field("member_id", named, "is needed") }
  if named is some(id) and id != insider.id { fail error.forbidden() }
  insider.id
}

// Takes a class's next number. If this is a late entry, the class has to be judged again.
pub fn take_number(_: Insider, show_id: Int, class_id: Int) -> sql.Statement<sql.Returning<Int>> {
  """
    update {ShowClasses.rows()} set last_number = last_number + 1, is_judged = false
    where show_id = {show_id} and class_id = {class_id} returning last_number
    """
}

// ## Judging

pub data Numbered is Row { show_id: Int, class_id: Int, number: Int }

// This is all that a judge can read of the exhibits.
pub fn numbers(_: Judge) -> Rows<Numbered> {
  "select show_id, class_id, number from {Exhibits.rows()}"
}

pub data Unjudged is Row { show_id: Int, class_id: Int }

// The classes that have exhibits, and are waiting for a judge.
pub fn unjudged() -> Rows<Unjudged> {
  """
    select show_id, class_id from {ShowClasses.rows()}
    where not is_judged and exists (
      select 1 from {Exhibits.rows()}
      where exhibit.show_id = show_class.show_id and exhibit.class_id = show_class.class_id)
    """
}

pub fn mark_judged(_: Judge, show_id: Int, class_id: Int) -> sql.Statement {
  """
    update {ShowClasses.rows()} set is_judged = true
    where show_id = {show_id} and class_id = {class_id}
    """
}

pub type Placed {}
Placed is tables.Shared { name = "placed" }

pub fn placed(_: Judge) -> Writable<Placed, Everyone> { Placed.rows() }

// ## Results

pub data Result is Row {
  year: Int,
  show_id: Int,
  class_id: Int,
  place: Place,
  number: Int,
  member_id: Int,
  prize: Money,
}

// Who took each place at the shows that have been published, and what it paid.
pub fn results(_: Insider) -> Rows<Result> {
  """
    select year, show_id, class_id, place, number, member_id,
      case place
        when 'first' then first_prize when 'second' then second_prize else third_prize
      end as prize
    from {Placed.rows()}
      join {Exhibits.rows()} using (show_id, class_id, number)
      join {ShowClasses.rows()} using (show_id, class_id)
      join {Shows.rows()} on show.id = show_id
    where stage = 'published'
    """
}

// ## Cups

pub type Cups {}
Cups is tables.Shared { name = "cup" }

pub fn cups(_: Insider) -> Rows<Cups> { Cups.rows().read_only() }
pub fn editable_cups(_: Secretary) -> Writable<Cups, Everyone> { Cups.rows() }

pub type CupClasses {}
CupClasses is tables.Shared { name = "cup_class" }

pub fn cup_classes(_: Insider) -> Rows<CupClasses> { CupClasses.rows().read_only() }
pub fn editable_cup_classes(_: Secretary) -> Writable<CupClasses, Everyone> { CupClasses.rows() }

pub data BestExhibitCup is Row { id: Int, name: Text, show: Text, class_ids: List<Int> }

// This is all that a judge can read of the cups.
pub fn best_exhibit_cups(_: Official) -> Rows<BestExhibitCup> {
  """
    select id, name, cup.show, array(
      select class_id from {CupClasses.rows()} where cup_id = cup.id order by class_id
    ) as class_ids
    from {Cups.rows()} where awarded_for = 'best_exhibit'
    """
}

// ## Choices

pub type ChoiceLists {}
ChoiceLists is tables.Shared { name = "choice_list" }

pub fn editable_choice_lists(_: Judge) -> Writable<ChoiceLists, Everyone> { ChoiceLists.rows() }

pub type Choices {}
Choices is tables.Shared { name = "choice" }

pub fn choices(_: Official) -> Rows<Choices> { Choices.rows().read_only() }
pub fn editable_choices(_: Judge) -> Writable<Choices, Everyone> { Choices.rows() }

// Cancels the show's lists whose cup has this class, or that have an exhibit in it. That includes
// those that don't count just now, since they may count again.
pub fn cancel_lists(_: Judge, show_id: Int, class_id: Int) -> sql.Statement {
  """
    delete from {ChoiceLists.rows()}
    where show_id = {show_id} and cup_id in (
      select cup_class.cup_id from {CupClasses.rows()} where cup_class.class_id = {class_id}
      union select choice.cup_id from {Choices.rows()}
      where choice.show_id = {show_id} and choice.class_id = {class_id})
    """
}

pub data OwnedChoice is Row {
  year: Int,
  stage: Text,
  show_id: Int,
  cup_id: Int,
  rank: Int,
  class_id: Int,
  number: Int,
  member_id: Int,
}

// Whose exhibits were chosen.
fn owned_choices() -> Rows<OwnedChoice> {
  """
    select year, stage, show_id, cup_id, rank, class_id, number, member_id
    from {Choices.rows()}
      join {Exhibits.rows()} using (show_id, class_id, number)
      join {Shows.rows()} on show.id = show_id
    """
}

pub fn choices_at_any_stage(_: Secretary) -> Rows<OwnedChoice> { owned_choices() }

pub fn published_choices(_: Insider) -> Rows<OwnedChoice> {
  owned_choices().where("stage = 'published'")
}

pub data Unchosen is Row { id: Int, show: Text }

// The best-exhibit cups that have a placed exhibit in their classes at this show, and no list
// there. The caller has to leave out those that are for a show of another name.
pub fn unchosen(show_id: Int) -> Rows<Unchosen> {
  """
    select id, cup.show from {Cups.rows()}
    where awarded_for = 'best_exhibit'
      and id not in (select cup_id from {ChoiceLists.rows()} where show_id = {show_id})
      and exists (
        select 1 from {CupClasses.rows()} join {Placed.rows()} using (class_id)
        where cup_id = cup.id and show_id = {show_id})
    """
}

// ## Winners

pub type Winners {}
Winners is tables.Shared { name = "winner" }

pub fn winners(_: Insider) -> Rows<Winners> { Winners.rows().read_only() }
pub fn editable_winners(_: Secretary) -> Writable<Winners, Everyone> { Winners.rows() }

// ## Awards

pub type AwardedYears {}
AwardedYears is tables.Shared { name = "awarded_year" }

pub fn awarded_years() -> Rows<AwardedYears> { AwardedYears.rows().read_only() }

pub fn editable_awarded_years(_: Secretary) -> Writable<AwardedYears, Everyone> {
  AwardedYears.rows()
}

pub type AwardedCups {}
AwardedCups is tables.Shared { name = "awarded_cup" }

pub fn awarded_cups(_: Insider) -> Rows<AwardedCups> { AwardedCups.rows().read_only() }
pub fn editable_awarded_cups(_: Secretary) -> Writable<AwardedCups, Everyone> { AwardedCups.rows() }

// ## Names
// These are for startup, when there's no caller.

pub data Keyed is Row { name: Text, key: Text }

// Every name and section that's stored with a key.
pub fn keyed_names() -> Rows<Keyed> {
  """
    select name, name_key as key from {Accounts.rows()}
    union select name, name_key from {Classes.rows()}
    union select section, section_key from {Classes.rows()}
    union select name, name_key from {Cups.rows()}
    """
}

pub fn replace_key(edit tx: Tx, name: Str, key: Str) {
  tx.execute("update {Accounts.rows()} set name_key = {key} where name = {name}")
  tx.execute("update {Classes.rows()} set name_key = {key} where name = {name}")
  tx.execute("update {Classes.rows()} set section_key = {key} where section = {name}")
  tx.execute("update {Cups.rows()} set name_key = {key} where name = {name}")
}
