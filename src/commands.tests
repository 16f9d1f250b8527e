import ./helpers { cloud }

test parse {
  "draw", :picking         => :play(:draw)
  " D ", :picking          => :play(:draw)
  "Take  f7", :picking     => :play(:take(cloud("F7")))
  "f7", :picking           => :play(:take(cloud("F7")))
  "f7", :dropping          => :play(:drop(cloud("F7")))
  "drop\tA12", :dropping   => :play(:drop(cloud("A12")))
  "call V1", :dropping     => :play(:call(cloud("V1")))
  "?", :picking            => :help
  "", :dropping            => :look
  "", :over                => :next
  " NEXT ", :over          => :next
  "look", :over            => :look
  "next day", :over        => none
  "next", :picking         => none
  "next", :dropping        => none
  " Undo ", :dropping      => :undo
  "u", :dropping           => none
  "undo V13", :dropping    => none
  "call", :dropping        => none
  "drop F7 F8", :dropping  => none
  "take nothing", :picking => none
}

test "a move's line reads back" (move: Move, phase: Phase) {
  expect parse(line_for(move), phase) == :play(move)
}
