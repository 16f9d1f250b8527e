// What the game tells a newcomer.
import ./clouds
import ./day
import ./forecast
import ./weathers { Weather }

const calm = Weather.calm
const gale = Weather.gale
const downpour = Weather.downpour

pub fn welcome() -> Text {
  """
    You, Grom and Hulda sit on three hilltops, puffing the day's clouds.
    F7 is a fleece of height 7, and it weighs 7. Gather {calm.smallest_set} or more clouds into a
    front (A5 F6 C7 V8) or a bank (F2 F5 F9 F12). Loose weight is gloom, and the
    least gloom wins. What you drop drifts on to your rivals, a step heavier at
    each seat. Type rules for the rest, or help for the commands.
    """
}

pub fn rules() -> Text {
  """
    CLOUDS    The pouch has heights 1 to {clouds.highest_puff} in each of these kinds:
              {clouds.Kind.all.map(kind => kind.name).join(", ")}.
              You hold {day.hand_size}. A cloud weighs as much as it is high.
    SETS      A front is {calm.smallest_set} or more heights in a row, of any kinds.
              A bank is {calm.smallest_set} or more of one kind, at any heights.
              No cloud is in two sets. Hands are arranged to leave the least loose.
    A TURN    Draw from the pouch or take any cloud in the sky, and then drop one.
    THE SKY   After every turn, each dropped cloud drifts one seat and thickens by
              one: your F7 is F8 for Grom, F9 for Hulda, and F10 back at you.
              A cloud that would pass {calm.ceiling} bursts, and soaks the giant it reaches.
    CALLING   From hour {day.first_hour_to_call}, if a drop leaves you a loose weight of {day.most_to_call} or less, you
              may call the forecast. Each rival has one last turn. With no call,
              the day ends after {day.hours} hours, each of which is a turn for everyone.
    GLOOM     Your loose weight, and {calm.per_soaking} for each soaking. A caller takes off {-forecast.right_call}, but
              adds {forecast.wrong_call} instead if a rival ends with less loose weight.
              The least gloom after the last day wins.
    WEATHER   Those are the rules when it's calm. In a gale, a set needs {gale.smallest_set} or more.
              In fog, there are no fronts, only banks.
              In a downpour, clouds burst past {downpour.ceiling}, and a soaking costs {downpour.per_soaking}.
    RIVALS    They see what you take and drop, and never your hand. Hulda hates to
              feed you. Grom likes to see you wet.
    """
}
