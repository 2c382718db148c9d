// What coordinators do to other people's accounts. They can demote or disable each other, but
// nobody can change their own, so a coordinator is always left.
//
// Nothing here sets a password, or the address of an account that's in use, since whoever can do
// that can sign in as anyone, and read what's private to them. People choose their own passwords,
// by a link that's mailed to them.
import calls { Edit }
import fields
import time { Date }
import server/backend { After, Now, Staff, Tx }
import server/members
import server/password_reset
import ./account { UserName }
import ./account_mail
import ./history
import ./roles
import ./roles { Role }
import ./state { database, State }

// Nobody is there to invite the first coordinator, so they come from the settings. If no
// coordinator can sign in, a new ADMIN_EMAIL adds another, who can then disable the old ones.
pub fn add_first_coordinator() {
  members.add_admin_from_env_with(
    "ADMIN_EMAIL",
    "ADMIN_PASSWORD",
    database,
    Role.coordinator.rank(),
    (draft, admin) => {
      draft.state.names.insert(admin.id, unused_name(draft.state, admin.id))
    },
  )
}

fn unused_name(db: State, id: Str) -> UserName {
  var name = "Coordinator", number = 1
  while account.is_name_taken(db, name, by_other_than: id) {
    number += 1
    name = "Coordinator {number}"
  }

  UserName.of(name) else never
}

pub data Person {
  key id: Text,
  name: UserName,
  email: Text,
  role: Role,
  is_invited: Bool,
  is_disabled: Bool,
  may_change: Bool,
}

pub Person is fields.Fields

export query list(staff: Staff) -> List<Person> {
  database.members().list().items.map(member => Person {
    id: member.id,
    name: saved_name(database.state(), member.id),
    email: member.name,
    role: roles.with_rank(member.role),
    is_invited: member.invited,
    is_disabled: member.disabled,
    may_change: member.id != staff.id,
  })
}

// Adds a member, and mails them a link. Until they've used it, inviting them again only sends a new
// one, and returns the role that they keep.
//
// Checking the mail settings needs a port, which a transaction can't use. So this returns `After`,
// and Invitation's `save` is the transaction.
export mutation invite(
  _: Staff,
  name: UserName,
  email: Text,
  role: Role,
) -> After<Invitation, Role?> {
  account_mail.check_can_send()
  After(Invitation { name, email, role })
}

data Invitation { name: UserName, email: Text, role: Role }

Invitation is backend.Change {
  fn save(self, staff: Staff, edit db: State, edit tx: Tx) -> Role? {
    // Every account has a name. None that exists gets another, or is given a role.
    claim every id: Text {
      if old db.names.row(id) is some(name) { db.names.row(id) == name }
    }

    claim before members.set_role(_, id, _, _, _) { old db.names.row(id) is none }

    // No season or night changes.
    claim identical(db, State { ..old db, names: db.names })

    if tx.members.by_name(@email) is some(invitee) and invitee.invited {
      name = saved_name(db, invitee.id)
      if account.key_of(name) != account.key_of(@name) {
        fail calls.invalid("{name} has already been invited at that address.")
      }
    }

    member = password_reset.invite(edit tx, @email, members.as_staff(staff), database)
    if db.names.has(member.id) { return roles.with_rank(member.role) }
    members.set_role(edit tx, member.id, @role.rank(), members.as_staff(staff), database)
    set_name(edit db, member.id, @name)
    none
  }
}

// For someone who hasn't accepted. Their old link stops working, and they're mailed a new one.
export mutation correct_address(_: Staff, id: Text, change: Edit<Text>) -> After<Correction, Text> {
  account_mail.check_can_send()
  After(Correction { id, change })
}

data Correction { id: Text, change: Edit<Text> }

Correction is backend.Change {
  fn save(self, staff: Staff, edit _db: State, edit tx: Tx) -> Text {
    email = @change.over(member_of(tx, @id).name)
    set_address(edit tx, staff, @id, email)
    password_reset.queue_code(edit tx, @id, database)
    member_of(tx, @id).name
  }
}

// main.stet lets nothing else change an address.
pub fn set_address(edit tx: Tx, staff: Staff, id: Str, email: Str) {
  claim if members.set_name called { (old tx).members.get(id)?.invited == true }
  claim before members.set_name(_, changed_id, _, _, _) { changed_id == id }

  member = member_of(tx, id)
  if not member.invited {
    fail calls.invalid("They've accepted their invitation, so their address can't be changed.")
  }

  // Staff can only set the address of someone below them, and an invitee may be a coordinator.
  members.set_role(edit tx, id, Role.dealer.rank(), members.as_staff(staff), database)
  members.set_name(edit tx, id, email, members.as_staff(staff), database)
  members.set_role(edit tx, id, member.role, members.as_staff(staff), database)
}

fn member_of(tx: Tx, id: Str) -> members.Member {
  tx.members.get(id) else fail calls.not_found("That account no longer exists.")
}

export mutation rename(_: Staff, edit db: State, id: Text, change: Edit<UserName>) -> UserName {
  name = change.over(saved_name(db, id))
  set_name(edit db, id, name)
  name
}

fn saved_name(db: State, id: Str) -> UserName {
  db.names.get(id) else fail calls.not_found("That account no longer exists.")
}

fn set_name(edit db: State, id: Str, name: UserName) {
  if account.is_name_taken(db, name, by_other_than: id) {
    fail calls.invalid("Someone else already has that name.")
  }

  db.names.put(id, name)
}

// Removes someone who hasn't accepted, which ends their link and frees their address.
export mutation withdraw(staff: Staff, edit db: State, edit tx: Tx, id: Text) {
  if db.seasons.all().values().first_where(season => season.has_dealer(id)) is some(season) {
    fail calls.invalid(
      "They're a dealer in {season.name}. Take them off it, or disable their account."
    )
  }

  members.withdraw_invitation(edit tx, id, members.as_staff(staff), database)
  db.names.remove(id)
}

export mutation set_role(staff: Staff, edit _db: State, edit tx: Tx, id: Text, role: Role) {
  members.set_role(edit tx, id, role.rank(), members.as_staff(staff), database)
}

// The nights that a dealer holds and that haven't begun, in every season.
fn coming_nights(db: State, id: Str, now: Moment) -> List<(Text, Date)> {
  db.duties.all().keys().filter(key => {
    db.duties.get(key)?.dealer_id == id
      and db.seasons.get(key.0) is some(season)
      and key.1 >= season.next_to_begin(now)
  })
}

// How many nights `disable` would free.
export query nights_to_free(_: Staff, now: Now, db: State, id: Text) -> Int {
  coming_nights(db, id, now).size
}

// Someone who is disabled is signed out and can't sign in, and nobody is left counting on them for
// a night. `told` is how many nights the coordinator was told that this frees.
export mutation disable(staff: Staff, edit db: State, edit tx: Tx, id: Text, told: Int) {
  // Each of their nights that hasn't begun is freed, and every other night stays as it was.
  claim if succeeds {
    every key: (Text, Date) {
      if old db.duties.row(key)?.dealer_id == id
          and old db.seasons.row(key.0) is some(season)
          and key.1 >= season.next_to_begin(tx.now) {
        db.duties.row(key) is none
      } else {
        db.duties.row(key) == old db.duties.row(key)
      }
    }
  }

  members.disable(edit tx, id, members.as_staff(staff), database)
  coming = coming_nights(db, id, tx.now)
  if coming.size > told {
    fail calls.invalid("They now hold more nights. Please try again.")
  }

  for done, (season_id, night) in coming {
    invariant every key: (Text, Date) {
      db.duties.row(key) == if coming[..done].has(key) { none } else { old db.duties.row(key) }
    }

    history.change_as_coordinator(edit db, edit tx, season_id, night, none)
  }
}

export mutation enable(staff: Staff, edit _db: State, edit tx: Tx, id: Text) {
  members.enable(edit tx, id, members.as_staff(staff), database)
}
