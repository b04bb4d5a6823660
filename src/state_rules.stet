// The rules that every change to the State has to pass, whichever route or job makes it. The longer
// tests of a single row are in rules.stet.
part of state

import settings { Given }
import ./calendar { Confirmation }
import ./rules
import ./sides { owed }

pub State is saved_state.Stored {
  keeps_members = true
  keeps_jobs = true
  staff_role = Role.staff.rank()  // The lowest rank for an export that takes `Staff`.

  // These run after every change, and `stet prove` shows that no mutation breaks a kept one.
  fn rules(before: State, after: State, edit tx: saved_state.Tx) {
    // A new table won't compile until it's listed here.
    State {
      names,
      horses,
      proposals,
      history,
      unread,
      mailed: _,
      tallies,
      disabled,
      spells,
      diaries,
      requests,
      today,
    } = after

    is_staff = tx.role >= Role.staff.rank()

    // ## The stable's date

    kept_date = tx.keeps_rule("the date never goes back", today >= before.today)
    proved require kept_date

    is_first_start = before.today == 0
    kept_pace = tx.keeps_rule(
      "the date never jumps more than seven days, unless that very date is confirmed",
      today - before.today <= 7 or is_first_start or Given<Confirmation>.get().date == today,
    )
    proved require kept_pace

    // ## Names and accounts

    only_own_name = names.all_changes(before.names, (member_id, _, _) => member_id == tx.user_id)
    tx.guard_rule("only staff can set someone else's name", only_own_name or is_staff)

    is_admin = tx.role >= Role.admin.rank()
    kept_names = tx.keeps_rule(
      "nobody is given a name that's taken, except an admin whom the settings add",
      names.all_changes(before.names, (member_id, was, now) => {
        is_from_settings = is_admin and member_id == tx.user_id and was is none and now == "Admin"
        is_from_settings or rules.takes_free_name(after, was, now)
      }),
    )
    proved require kept_names

    follows_accounts = disabled.all_changes(before.disabled, (member_id, _, now) => {
      (now is not none) == (tx.members.get(member_id)?.disabled == true)
    })

    tx.guard_rule("a member is listed as disabled just while their account is", follows_accounts)

    spells_follow = disabled.all_changes(
      before.disabled,
      (member_id, _, _) => rules.spells_follow(after, member_id),
    )
      and spells.all_changes(
        before.spells,
        (member_id, _, _) => rules.spells_follow(after, member_id),
      )
    tx.guard_rule("a member starts tomorrow disabled just if they're disabled now", spells_follow)

    // ## Horses

    kept_listings = tx.keeps_rule(
      "only its owner lists or changes a horse",
      horses.all_changes(
        before.horses,
        (_, was, now) => rules.may_change_horse(tx.user_id, is_staff, was, now),
      ),
    )
    proved require kept_listings

    kept_filled = tx.keeps_rule(
      "a horse's regular week is the one that fills its diary",
      horses.all_changes(before.horses, (id, _, _) => rules.diary_follows(before, after, id))
        and diaries.all_changes(
          before.diaries,
          (id, _, _) => rules.diary_follows(before, after, id),
        ),
    )
    proved require kept_filled

    // ## Proposals and requests

    kept_steps = tx.keeps_rule(
      "each step of a proposal is taken by the right side",
      proposals.all_changes(
        before.proposals,
        (_, was, now) => rules.may_take_step(before, tx.user_id, was, now),
      ),
    )
    proved require kept_steps

    kept_terms = tx.keeps_rule(
      "only a waiting proposal's days can change, and only by its rider",
      proposals.all_changes(
        before.proposals,
        (_, was, now) => rules.keeps_terms(tx.user_id, was, now),
      ),
    )
    proved require kept_terms

    kept_board = tx.keeps_rule(
      "a horse that's off the board gets no new proposal",
      proposals.all_changes(
        before.proposals,
        (_, was, now) => rules.starts_on_the_board(before, was, now),
      ),
    )
    proved require kept_board

    kept_suggestions = tx.keeps_rule(
      "only the owner suggests days, for a waiting proposal, and they fit",
      proposals.all_changes(
        before.proposals,
        (_, was, now) => rules.may_suggest(before, tx.user_id, was, now),
      ),
    )
    proved require kept_suggestions

    kept_requests = tx.keeps_rule(
      "only an arrangement's rider makes a request, and only its two sides close one",
      requests.all_changes(
        before.requests,
        ((id, _), was, now) => rules.may_change_request(before, tx.user_id, id, was, now),
      ),
    )
    proved require kept_requests

    // ## Conversations

    is_untouched = history.all_old_rows(before.history, _ => false)
    kept_history = tx.keeps_rule("a conversation is never rewritten", is_untouched)
    proved require kept_history

    kept_authors = tx.keeps_rule(
      "only its two sides add to a conversation, under their own names",
      all_new_entries(before, after, (id, entry) => {
        entry.author_id == tx.user_id
          and entry.at == tx.now
          and rules.is_side(after, tx.user_id, id)
      }),
    )
    proved require kept_authors

    kept_truthful = tx.keeps_rule(
      "a step in a conversation is one that was really taken",
      all_new_entries(before, after, (id, entry) => {
        rules.took_place(entry.event, before, after, tx.user_id, id)
      }),
    )
    proved require kept_truthful

    kept_recorded = tx.keeps_rule(
      "each change to a proposal adds to its conversation",
      proposals.all_changes(
        before.proposals,
        (id, _, _) => history.count_under(id) > before.history.count_under(id),
      ),
    )
    proved require kept_recorded

    kept_news = tx.keeps_rule(
      "only a proposal's two sides get its news, and each clears their own",
      unread.all_changes(before.unread, ((reader_id, id), _, now) => {
        if now is none { return reader_id == tx.user_id }
        rules.is_side(after, reader_id, id)
      }),
    )
    proved require kept_news

    // ## How much one account may add

    kept_few = tx.keeps_rule(
      "nobody lists a horse beyond their 200th",
      horses.all_changes(before.horses, (_, was, now) => rules.has_few_horses(after, was, now)),
    )
    proved require kept_few

    entries_today = after.entries_today(tx.user_id, tx.now)
    entries_added = history.size() - before.history.size()
    kept_counted = tx.keeps_rule(
      "each entry is counted against its author, and nobody else",
      entries_today == before.entries_today(tx.user_id, tx.now) + entries_added
        and tallies.all_changes(before.tallies, (member_id, _, _) => member_id == tx.user_id),
    )
    proved require kept_counted

    kept_allowance = tx.keeps_rule(
      "after 300 entries in a day, a member can only settle what's waiting and call off rides",
      all_new_entries(before, after, (_, entry) => {
        entries_today <= 300 or rules.is_never_limited(entry.event)
      }),
    )
    proved require kept_allowance

    // ## All the rows together, and every date

    // Only the tests that break a rule on purpose skip this.
    if not tx.skips_proof {
      proved require if before.is_valid() { after.is_valid() }

      // These are about every date, so they're proved and never run.
      proved require if before.is_valid() and before.has_safe_diaries() { after.has_safe_diaries() }
      proved require every id: Text, date: Date {
        if before.has_safe_diaries() { rules.may_change_date(before, after, tx.user_id, id, date) }
      }

      proved require every id: Text, date: Date {
        if before.proposals.has(id) and date < today {
          owed(after, id, date) == owed(before, id, date)
        }
      }
    }
  }

  // These also run on all the saved rows when a new release starts, with an empty `before`.
  fn invariants(before: State, after: State, edit checks: saved_state.Checks) {
    State { horses, proposals, .. } = after

    kept_safe = checks.keeps_rule(
      "a week is within its limit, with no hard days in a row",
      horses.all_changes(before.horses, (_, was, now) => rules.stays_safe(was, now)),
    )
    proved require kept_safe

    kept_single = checks.keeps_rule(
      "a rider has at most one waiting proposal for a horse",
      proposals.all_changes(
        before.proposals,
        (id, was, now) => rules.waits_alone(after, id, was, now),
      ),
    )
    proved require kept_single

    // A week and its arrangements can be made to disagree from either side, so each has a rule.
    // That they always agree is part of `is_valid`, which the end of `rules` proves.
    checks.guard_rule(
      "a proposal's rides are in the week just while it's accepted",
      proposals.all_changes(
        before.proposals,
        (id, was, now) => rules.week_follows(after, id, was, now),
      ),
    )

    checks.guard_rule(
      "a rider's day only changes with their arrangement",
      horses.all_changes(
        before.horses,
        (id, was, now) => rules.arrangements_follow(after, id, was, now),
      ),
    )

    // A start tests all the rows at once, in a form that the proof can follow.
    is_start = before.horses.size() == 0
    are_valid = not is_start or rules.are_all_valid(after)
    prove if is_start and are_valid { after.is_valid() }
    checks.guard_rule("the saved rows are valid", are_valid)
    proved require if before.is_valid() and checks.have_passed() { after.is_valid() }
  }
}

// Whether each entry that a change writes is private to its own proposal, and passes this test,
// which is given that proposal's id. As main.stet claims, only the rules may call this.
fn all_new_entries(before: State, after: State, passes: fn(Text, Entry) -> Bool) -> Bool {
  after.history.all_changes(before.history, ((id, _), _, now) => {
    stored = now else return true
    entry = stored.read(private_rows.read_as(id)) else return false
    passes(id, entry)
  })
}

// What's true of all the rows together, at a start and after every change.
pub spec fn State.is_valid(self) -> Bool {
  (every id: Text {
    if @horses.row(id) is some(horse) { @is_valid_horse(id, horse) }
  })
    and every id: Text {
      if @proposals.row(id) is some(proposal) { @is_valid_proposal(id, proposal) }
    }
}

// Its week is safe, and each rider's day is held under a proposal for this horse.
spec fn State.is_valid_horse(self, id: Text, horse: Horse) -> Bool {
  horse.week.is_safe() and every day in 0..7 {
    if horse.week.days[day]?.holder is some(:arrangement(proposal_id)) {
      @proposals.row(proposal_id)?.horse_id == id
    }
  }
}

// It holds exactly its rides while it's accepted, and otherwise holds no days.
spec fn State.is_valid_proposal(self, id: Text, proposal: Proposal) -> Bool {
  agreed = if proposal.status is :accepted { proposal.rides } else { Rides {} }
  @horses.row(proposal.horse_id) is some(horse) and horse.week.rides_of(:arrangement(id)) == agreed
}

pub spec fn State.has_safe_diaries(self) -> Bool {
  every id: Text { @diaries.row(id)?.is_safe() != false }
}

pub proof fn new_state_is_valid() { claim State {}.is_valid() and State {}.has_safe_diaries() }
