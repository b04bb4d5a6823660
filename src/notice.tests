import ../share/dates { march }

test "mail that an earlier release queued keeps its words, and what it said about each date" {
  saved = json.fill(
    `
      {"member_id": "bo", "proposal_id": "1", "headline": "Hello", "detail": "Goodbye.",
      "status": "accepted", "other_has_left": true, "taken": ?, "back": ?, "granted": ?, "stands": ?}
      `,
    [march(1), march(2)],
    [march(3)],
    march(4),
    march(5),
  )

  notice = json.decode_saved<Notice>(saved)
  expect Notice { ..notice, mentions: [] } == Notice {
    member_id: "bo",
    proposal_id: "1",
    headline: "Hello",
    detail: "Goodbye.",
    status: :accepted,
    other_has_left: true,
  }

  expect notice.mentions.map(it => it.date) == [1, 2, 3, 4, 5].map(march)
  expect notice.mentions.map(it => it.says) == [:is_off, :is_off, :is_on, :is_agreed, :stands]
  expect json.decode_saved<Notice>(json.encode(notice)) == notice
}

test "mail from the earliest release, which had only a headline, still opens" {
  expect json.decode_saved<Notice>(`{"member_id": "bo", "proposal_id": "1", "headline": "Hello"}`)
    == Notice { member_id: "bo", proposal_id: "1", headline: "Hello" }
}
