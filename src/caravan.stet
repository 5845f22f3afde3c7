// A caravan's roster: the people and computer traders who travel together, and who may be added.
import ./game { max_traders, min_traders }
import ./journey { Journey }
import ./mail { GuestId }
import ./refusal { Refusal }

pub data Member { guest: GuestId, name: Text }

pub type Caravan {
  pub readonly members: List<Member> = [],
  pub readonly hired: List<Text> = [],  // the computer traders' names, in the order of hiring
  pub journey: Journey? = none,
}

pub fn Caravan.new() -> Caravan { Caravan {} }

pub fn Caravan.size(self) -> Int { @members.size + @hired.size }

pub fn Caravan.names(self) -> List<Text> { @members.map(member => member.name) + @hired }

fn Caravan.has_name(self, name: Str) -> Bool {
  @members.any(member => member.name == name) or @hired.any(hired => hired == name)
}

pub fn Caravan.roll_call(self) -> Text {
  var here = "Here: {@members.map(member => member.name).join(", ")}."
  if not @hired.is_empty() { here.add(" Hired: {@hired.join(", ")}.") }
  missing = min_traders - @size()
  if missing > 0 {
    "{here} Waiting for {missing} more."
  } else {
    "{here}\n> Once everyone is here, type: start"
  }
}

// Returns the name of the computer trader that gave up its seat, if one had to.
pub fn Caravan.admit(edit self, take member: Member) -> Text? {
  // Only a journey, seven people or a name that's taken can keep a person out.
  claim succeeds
    == (old @journey is none
      and old @members.size < 7
      and not (old @hired).has(member.name)
      and every other in old @members { other.name != member.name })

  claim if fails { identical(self, old self) } else { @members == old @members + [member] }

  // The one hired last goes, and only if there's no other seat.
  claim if succeeds and old @members.size + old @hired.size == 7 {
    result is some(name) and @hired + [name] == old @hired
  }

  claim if succeeds and old @members.size + old @hired.size < 7 {
    result is none and @hired == old @hired
  }

  if @journey is not none { fail Refusal.on_the_road }
  if @members.size >= max_traders { fail Refusal.caravan_full }
  if @has_name(member.name) { fail Refusal.name_taken }

  displaced = if @size() == max_traders { @hired.pop() } else { none }
  @members.push(member)
  displaced
}

pub fn Caravan.remove_member(edit self, guest: GuestId) {
  @members.retain(member => member.guest != guest)
}

fn Caravan.free_bot_name(self) -> Text {
  var number = 1
  while @has_name("bot{number}") { number += 1 }
  "bot{number}"
}

pub fn Caravan.hire(edit self, count: Size) {
  claim succeeds == (old @journey is none and old @members.size + old @hired.size + count <= 7)
  claim if fails { identical(self, old self) } else { @hired.size == old @hired.size + count }
  claim @members == old @members

  if @journey is not none { fail Refusal.already_started }
  if @size() + count > max_traders { fail Refusal.too_many }
  for _ in 0..count { @hired.push(@free_bot_name()) }
}

pub fn Caravan.dismiss(edit self, name: Str) {
  claim @members == old @members

  if @journey is not none { fail Refusal.already_started }
  _ = @hired.remove(@hired.find_where(hired => hired == name) else fail Refusal.not_hired)
}
