// Why the inn turns a command down. The game has its own refusals, for moves that break its rules.

pub table Refusal | advice: Str {
  not_joined      | "Join a caravan first. Type: join NAME"
  already_joined  | "You're already in a caravan."
  name_taken      | "Someone in that caravan has that name."
  caravan_full    | "That caravan is full. To form another, type: join NAME CARAVAN"
  on_the_road     | "That caravan is on the road. To form another, type: join NAME CARAVAN"
  already_started | "The journey has already begun."
  too_few         | "A journey needs at least 4 traders. To add a computer trader, type: hire"
  too_many        | "A caravan holds at most 7 traders."
  not_hired       | "No computer trader in this caravan has that name."
  not_started     | "The journey hasn't begun. Once there are 4 to 7 of you, type: start"
  no_such_trader  | "No trader on this journey has that name."
  too_soon        | "The donkey has balked again. Read the news, then vote."
}
