// What the player types.
import ./clouds
import ./day { Move, Phase }

pub type Command = play(Move) | look | help | quit

pub const help = """
    draw      take the top cloud of the pouch (or just d)
    take F7   take a cloud from the sky (or just F7)
    drop F7   let a cloud go, which ends your turn (or just F7)
    call F7   drop it, and call the forecast
    look      show the table again
    quit      leave the game
  """

// A cloud's name by itself takes it or drops it, whichever is due.
pub fn parse(line: Str, phase: Phase) -> Command? {
  lower = line.lower_ascii()
  match lower.words().list() {
    [] | ["look"] => :look
    ["help" | "?"] => :help
    ["quit"] => :quit
    ["draw" | "d"] => :play(:draw)
    ["take", name] => :play(:grab(try clouds.parse(name)))
    ["drop", name] => :play(:drop(try clouds.parse(name)))
    ["call", name] => :play(:call(try clouds.parse(name)))
    [name] => {
      cloud = try clouds.parse(name)
      :play(if phase is :picking { :grab(cloud) } else { :drop(cloud) })
    }
    else => none
  }
}
