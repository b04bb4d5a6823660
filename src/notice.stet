// A mail about a proposal, as it's saved until it has been sent.
import json { Json }
import ../share/dates { Date }
import ./state { Status }

pub data Notice {
  member_id: Text,
  proposal_id: Text,
  headline: Text,
  detail: Text = "",  // what follows the headline

  // These were true when it was queued, so that a late mail can say what has changed since.
  status: Status? = none,  // only none in mail from the earliest releases
  other_has_left: Bool = false,
  mentions: List<Mention> = [],
}

// What a mail says about its arrangement's ride on one date.
pub data Mention { date: Date, says: Says }

pub type Says =
  | is_off
  | is_on
  | is_agreed  // It's the extra ride that the headline is about.
  | stands     // It's charged, though the arrangement is on hold or has ended.

pub fn Says.of(self, all: [Date]) -> List<Mention> { all.map(date => Mention { date, says: self }) }

pub Notice is Json {
  is_saved = true
  version = 2

  fn upgrade(take old: NoticeV1) -> Notice {
    Notice {
      member_id: old.member_id,
      proposal_id: old.proposal_id,
      headline: old.headline,
      detail: old.detail,
      status: old.status,
      other_has_left: old.other_has_left,
      mentions: Says.is_off.of(old.taken.filter_map(number => Date.of(number)))
        + Says.is_on.of(old.back.filter_map(number => Date.of(number)))
        + Says.is_agreed.of([old.granted].filter_map(number => Date.of(try number)))
        + Says.stands.of([old.stands].filter_map(number => Date.of(try number))),
    }
  }
}

// Mail that an earlier release queued may still be waiting, or be in a backup. Each of its
// numbers was made from a Date, so `upgrade` drops none.
data NoticeV1 {
  member_id: Text,
  proposal_id: Text,
  headline: Text,
  status: Status? = none,
  other_has_left: Bool = false,
  detail: Text = "",
  granted: Int? = none,
  taken: List<Int> = [],
  back: List<Int> = [],
  stands: Int? = none,
}

pub NoticeV1 is Json
