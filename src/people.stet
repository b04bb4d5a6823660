// What staff and admins do to other people's accounts. Each can change those of a lower rank, and
// admins can also demote or disable each other. Nobody can change their own, so an admin is always
// left.
//
// Nothing here sets a password or an address, since whoever can do that can sign in as anyone, and
// read what's private to them. People choose their own passwords, by a link that's mailed to them.
import server/backend { After, Staff, Tx }
import server/members
import server/password_reset
import server/rules
import ../share/dates { Date }
import ./account
import ./account { UserName }
import ./account_mail
import ./calendar
import ./naming
import ./news
import ./roles
import ./roles { Role }
import ./state { database, Spell, State }

// If the role went to whoever joined first, a stranger could take over a new server. If no admin
// can sign in, a new ADMIN_EMAIL adds another, who can then disable the old ones.
pub fn add_first_admin() {
  members.add_admin_from_env_with(
    "ADMIN_EMAIL",
    "ADMIN_PASSWORD",
    database,
    Role.admin.rank(),
    (draft, _) => {
      // `State.rules` lets only such a change use this name.
      if draft.tx.role < Role.admin.rank() { panic("this change is the new admin's own") }
      draft.state.names.insert(draft.tx.user_id, "Admin")
    },
  )
}

// An older release disabled members without saving when, or even listing them in the State. They
// count as disabled from the start of today, and nobody is mailed about them.
pub fn mark_those_already_disabled() {
  for member in database.members().list().items {
    if member.disabled and not database.state().spells.has(member.id) {
      database.change(rules.no_caller(), (db, _) => {
        db.disabled.put(member.id, ())
        add_spell(edit db, member.id, Spell { first: db.today, is_disabled: true })
      })
    }
  }
}

fn add_spell(edit db: State, id: Str, spell: Spell) {
  claim db.spells.differs_only_at(old db.spells, id)
  claim every date: Date {
    db.is_disabled_at_start_of(id, date)
      == if date >= spell.first {
        spell.is_disabled
      } else {
        (old db).is_disabled_at_start_of(id, date)
      }
  }

  var spells = db.spells.get(id) else []
  spells.push(spell)
  db.spells.put(id, spells)
}

pub data Person {
  key id: Text,
  name: Text,
  email: Text,
  role: Role,
  is_invited: Bool,
  is_disabled: Bool,
  may_change: Bool,
}

export query list(staff: Staff) -> List<Person> {
  database.members().list().items.map(member => Person {
    id: member.id,
    name: account.name_of(database.state(), member.id),
    email: member.name,
    role: roles.with_rank(member.role),
    is_invited: member.invited,
    is_disabled: member.disabled,
    may_change: member.role < staff.role
      or (member.role == staff.role and staff.role >= Role.admin.rank() and member.id != staff.id),
  })
}

// Adds a member, and mails them a link. Until they've used it, inviting them again sends a new one.
// Checking the mail settings needs a port, which a transaction can't use. So this returns `After`,
// and Invitation's `save` is the transaction.
export mutation invite(_: Staff, name: UserName, email: Text, role: Role) -> After<Invitation, ()> {
  account_mail.check_can_send()
  After(Invitation { name, email, role })
}

data Invitation { name: UserName, email: Text, role: Role }

Invitation is backend.Change {
  fn save(self, staff: Staff, edit db: State, edit tx: Tx) {
    if @role is not :member { roles.check_at_least(staff.role, :admin) }
    member = password_reset.invite(edit tx, @email, members.as_staff(staff), database)
    members.set_role(edit tx, member.id, @role.rank(), members.as_staff(staff), database)
    naming.give(edit db, member.id, @name)
  }
}

// Removes someone who hasn't accepted, which ends their link and frees their address.
export mutation withdraw(staff: Staff, edit db: State, edit tx: Tx, id: Text) {
  members.withdraw_invitation(edit tx, id, members.as_staff(staff), database)
  db.names.remove(id)
  db.disabled.remove(id)
}

export mutation set_role(staff: Staff, edit _db: State, edit tx: Tx, id: Text, role: Role) {
  roles.check_at_least(staff.role, :admin)
  members.set_role(edit tx, id, role.rank(), members.as_staff(staff), database)
}

// For someone who has left. They're signed out and can't sign in. Their horses come off the board,
// since nobody would answer a proposal, and the rest of their rows stay.
export mutation set_disabled(
  staff: Staff,
  edit db: State,
  edit tx: Tx,
  id: Text,
  is_disabled: Bool,
) {
  claim if succeeds { db.disabled.has(id) == is_disabled }
  claim if succeeds and is_disabled != (old db).disabled.has(id) {
    every date: Date {
      date <= db.today or db.is_disabled_at_start_of(id, date) == is_disabled
    }
  }

  claim identical((db.proposals, db.history, db.unread), old (db.proposals, db.history, db.unread))
  claim identical((db.diaries, db.requests), old (db.diaries, db.requests))
  claim every horse_id: Text {
    db.horses.row(horse_id)?.week == (old db).horses.row(horse_id)?.week
  }

  calendar.catch_up(edit db, tx)
  was_disabled = db.disabled.has(id)
  if is_disabled {
    members.disable(edit tx, id, members.as_staff(staff), database)
    db.disabled.put(id, ())
    for horse_id in db.horses.all_with_key(it => it.owner, id).keys() {
      _ = db.horses.update(horse_id, horse => { horse.is_listed = false })
    }
  } else {
    members.enable(edit tx, id, members.as_staff(staff), database)
    db.disabled.remove(id)
  }

  if is_disabled != was_disabled {
    add_spell(edit db, id, Spell { first: db.today + 1, is_disabled })
    news.tell_of_disabling(edit db, edit tx, id, is_disabled)
  }
}
