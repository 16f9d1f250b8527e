test "the rules are told with the numbers that the game goes by" {
  expect rules() == """
    CLOUDS    The pouch has heights 1 to 12 in each of these kinds:
              anvil, billow, curl, fleece, haze, mackerel, scud, veil.
              You hold 9. A cloud weighs as much as it is high.
    SETS      A front is 4 or more heights in a row, of any kinds.
              A bank is 4 or more of one kind, at any heights.
              No cloud is in two sets. Hands are arranged to leave the least loose.
    A TURN    Draw from the pouch or take any cloud in the sky, and then drop one.
    THE SKY   After every turn, each dropped cloud drifts one seat and thickens by
              one: your F7 is F8 for Grom, F9 for Hulda, and F10 back at you.
              A cloud that would pass 14 bursts, and soaks the giant it reaches.
    CALLING   From hour 4, if a drop leaves you a loose weight of 3 or less, you
              may call the forecast. Each rival has one last turn. With no call,
              the day ends after 10 hours, each of which is a turn for everyone.
    GLOOM     Your loose weight, and 2 for each soaking. A caller takes off 5, but
              adds 10 instead if a rival ends with less loose weight.
              The least gloom after the last day wins.
    WEATHER   Those are the rules when it's calm. In a gale, a set needs 5 or more.
              In fog, there are no fronts, only banks.
              In a downpour, clouds burst past 12, and a soaking costs 4.
    RIVALS    They see what you take and drop, and never your hand. Hulda hates to
              feed you. Grom likes to see you wet.
    """
}
