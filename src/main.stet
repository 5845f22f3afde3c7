// Salt and Sponges, a bluffing game that players reach with a line-by-line client.

import cli
import net
import shared_state
import tasks
import server/listener
import ./backlog
import ./bot
import ./donkey
import ./game
import ./inn { Shared }
import ./journey
import ./mail
import ./news
import ./session
import ./timer

// No news gets round the claims on `Game.tell`.
claim never uses news.News.add except [game.Game.tell]

// Nor does the donkey get round the claims on `Game.cross`.
claim never uses donkey.Donkey.cross except [game.Game.cross]

// These are the only ways that a seat's secrets leave a game, and these are their only uses.
claim never uses game.Game.true_declaration except [journey.Journey.move_for]
claim never uses game.Game.view except [inn.Inn.look]
claim never uses news.News.heard_by except [inn.Inn.tell_news, journey.Journey.move_bots]

// No move, and nothing that a computer trader learns, gets round the claims on these two.
claim never uses game.Game.play except [journey.Journey.move_person, journey.Journey.move_bots]
claim never uses bot.Bot.hear except [journey.Journey.move_bots]

// No change leaves a guest over the limit, and none tells them goodbye but leaves them seated.
claim never uses shared_state.change except [inn.change]
claim never uses backlog.Outbox.end except [mail.Mail.end_outbox]
claim never uses mail.Mail.end_outbox except [inn.Inn.say_goodbye]

// A turn has to be well under the hour after which a silent connection is closed.
type TurnSeconds = Int where 1 <= it <= 1200

data Options is cli.Cli {
  listen: net.Address,              // where players connect
  turn_seconds: TurnSeconds = 120,  // how long players have for each move
}

// The exit code is 2 for a bad option, and 1 for any other failure.
fn main() {
  Options { listen: address, turn_seconds } = cli.read<Options>("salt-and-sponges")
  with Shared = inn.new(Duration.from_seconds(turn_seconds)) {
    has_listened = listener.serve(
      address.host,
      address.port,
      session.options,
      port => Console.line("listening on {address.line_with_port(port)}"),
      connection => session.handle_connection(edit connection),
      session.send_goodbye,
      background: timer.run,
    )
    if not has_listened { tasks.quit(1) }
  }
}
