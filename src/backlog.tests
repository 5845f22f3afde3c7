import ./speech

test "the skip notice isn't repeated until the last of it has been sent" {
  news = "n".repeat(40_000)
  var outbox = Outbox {}
  outbox.add(".".repeat(32 << 10))
  outbox.add_talk("first")
  outbox.mark_sent(32 << 10)
  outbox.add(news)
  outbox.mark_sent(skip_notice.size - 1)
  outbox.add_talk("second")
  expect outbox.unsent == "\n{news}"

  outbox.mark_sent(1)
  outbox.add_talk("third")
  expect outbox.unsent == "{news}{skip_notice}"

  outbox.mark_sent(10_000)
  outbox.add_talk("fourth")
  expect outbox.unsent == "{news[10_000..]}{skip_notice}fourth"
}

test "the tallest speech and a skip notice fit in the room that's kept for the last talk" {
  word = "x".repeat(each(1..=120))
  said = "x {word} ".repeat(200).first_bytes(500 - "say ".size)
  size = speech.rows("n".repeat(16), said).sum(row => row.size + "\r\n".size)
  expect size + skip_notice.size <= room_for_last_talk
}
