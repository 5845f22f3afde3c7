// Who is sent what. `tell` is for what nobody may miss, and talk is what they miss while behind.
part of inn

fn Inn.tell_caravan(edit self, edit tx: Tx, caravan: Str, text: Str) {
  for member in @caravans.at(caravan).members { @mail.tell(edit tx, member.guest, text) }
}

// A member who has fallen behind misses this, unless it's their own doing.
fn Inn.talk_to_caravan(edit self, edit tx: Tx, caravan: Str, source: GuestId, text: Str) {
  for member in @caravans.at(caravan).members {
    if member.guest == source {
      @mail.tell(edit tx, member.guest, text)
    } else {
      @mail.tell_talk(edit tx, member.guest, text)
    }
  }
}

// Tells each member their own part of a journey's news.
fn Inn.tell_news(edit self, edit tx: Tx, caravan_name: Str, news: News) {
  caravan = @caravans.at(caravan_name)
  journey = caravan.journey else panic("news only comes from a journey")
  for member in caravan.members {
    seat = journey.member_seat(member.name)
    for event in news.heard_by(seat) {
      text = story.tell(event, journey.names)
      if event.is_talk_to(seat) {
        @mail.tell_talk(edit tx, member.guest, text)
      } else {
        @mail.tell(edit tx, member.guest, text)
      }
    }
  }
}
