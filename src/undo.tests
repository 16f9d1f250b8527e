import ./helpers { cloud }

// Grom holds the A3 that he took, and has let the F7 go again.
fn is_new(event: Event) -> Bool {
  earlier: List<Event> = [
    :took(:grom, cloud("F7")),
    :took(:grom, cloud("A3")),
    :dropped(:grom, cloud("F7")),
  ]
  shows_new_cloud([event], earlier)
}

test is_new {
  :drew(:you)                   => true
  :drew(:grom)                  => false
  :took(:you, cloud("V2"))      => false
  :dropped(:you, cloud("V2"))   => false
  :dropped(:grom, cloud("A3"))  => false
  :dropped(:grom, cloud("A4"))  => true
  :dropped(:grom, cloud("F7"))  => true
  :dropped(:hulda, cloud("A3")) => true
  :called(:grom)                => false
  :rained(:grom, cloud("V14"))  => false
}
