// What the player types.
import ./clouds
import ./day { Move, Phase }

pub type Command = play(Move) | undo | look | hint | next | rules | help | quit

pub const help = """
    draw      take the top cloud of the pouch (or just d)
    take F7   take a cloud from the sky (or just F7)
    drop F7   let a cloud go, which ends your turn (or just F7)
    call F7   drop it, and call the forecast
    undo      take back your last move, unless you've seen a new cloud or a rival
              has called since (a take can always be taken back)
    look      show the table again
    hint      ask what an old giant would do
    next      begin the next day, after a forecast (or just an empty line)
    rules     how to play
    quit      leave the game
  """

// The line that asks for a move.
pub fn line_for(move: Move) -> Text {
  match move {
    :draw => "draw"
    :take(cloud) => "take {cloud}"
    :drop(cloud) => "drop {cloud}"
    :call(cloud) => "call {cloud}"
  }
}

// A cloud's name by itself takes it or drops it, whichever is due. `next` is only a word once
// the day is over.
pub fn parse(line: Str, phase: Phase) -> Command? {
  lower = line.lower_ascii()
  match lower.words().list() {
    [] | ["next"] if phase is :over => :next
    [] | ["look"] => :look
    ["help" | "?"] => :help
    ["undo"] => :undo
    ["hint"] => :hint
    ["rules"] => :rules
    ["quit"] => :quit
    ["draw" | "d"] => :play(:draw)
    ["take", name] => :play(:take(try clouds.parse(name)))
    ["drop", name] => :play(:drop(try clouds.parse(name)))
    ["call", name] => :play(:call(try clouds.parse(name)))
    [name] => {
      cloud = try clouds.parse(name)
      :play(if phase is :picking { :take(cloud) } else { :drop(cloud) })
    }
    else => none
  }
}
