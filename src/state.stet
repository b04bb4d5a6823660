// What the server saves, and the rules that it follows. Rows are held in memory, and each change is
// synced to a log on disk before the reply is sent.
import server/members
import server/saved_state
import server/store
import ../share/money { Price }
import ../share/profile { Profile }
import ./roles { Role }
import ./week { Week }

// A form shows the message that follows each `where`.
pub type UserName = Text
  where not it.is_blank() and it.char_count() <= 100, "Enter a name of up to 100 characters."

pub data Horse {
  owner_id: Text,
  profile: Profile,
  price: Price,
  week: Week,
  is_listed: Bool = true,
}

pub type State {
  // By user id. Show these to others, and not email addresses.
  pub names: store.Table<Text, UserName> = store.Table(),
  pub horses: store.Table<Text, Horse> = store.Table(),  // by id
}

pub State is store.Tables

pub const database = saved_state.Database<State>.new()

// Users sign in with an email address that they've shown is theirs. Their session is in a cookie.
pub const store_options: saved_state.Options = saved_state.Options {
  members: members.Options {
    token_transport: :cookie,
    names: :confirmed_emails,
    // So that an admin who leaves can be removed by another. Any admin can then demote or disable
    // the rest, so say that in your README.
    top_role: Role.admin.rank(),
  },
}

pub State is saved_state.Stored {
  keeps_members = true
  keeps_jobs = true
  staff_role = Role.staff.rank()  // The lowest rank for an export that takes `Staff`.

  // This runs after every change, whichever mutation, job or sign-up made it. If a rule is broken,
  // nothing is saved. To add a rule, copy one of these, and test it in state.tests.
  fn rules(before: State, after: State, edit tx: saved_state.Tx) {
    // A new table won't compile until it's listed here. Give it a rule, or write `name: _`.
    State { names, horses } = after

    only_own_name = names.all_changes(before.names, (member_id, _, _) => member_id == tx.user_id)
    tx.guard_rule(
      "only staff can set someone else's name",
      only_own_name or tx.role >= Role.staff.rank(),
    )

    only_own_horses = horses.all_old_rows(before.horses, horse => horse.owner_id == tx.user_id)
      and horses.all_new_values(before.horses, horse => horse.owner_id, id => id == tx.user_id)
    kept_only_own_horses = tx.keeps_rule("only its owner lists or changes a horse", only_own_horses)
    proved require kept_only_own_horses
  }

  // These also run on all the saved rows when a new release starts, with an empty `before`.
  fn invariants(before: State, after: State, edit checks: saved_state.Checks) {
    // A proof starts from any rows at all, so this leaves out a week that was unsafe already. None
    // can be, since every horse is new once.
    weeks_are_safe = after.horses.all_changes(before.horses, (_, old_horse, new_horse) => {
      new_horse?.week.is_safe() != false or old_horse?.week.is_safe() == false
    })

    kept_weeks_are_safe =
      checks.keeps_rule("a week is within its limit, with no hard days in a row", weeks_are_safe)
    proved require kept_weeks_are_safe
  }
}
