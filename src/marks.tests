import ./outline

// Says whether x recurs, and whether it's a shared root.
fn marks_of_x(notes: Str) -> (Bool, Bool) {
  x = causes.gather(outline.parse(notes))["x"]
  (x.recurs(), assign([x], 0, none)[0].recurrence is :shared_root(_, _))
}

test marks_of_x {
  "Late\nA\n x"                    => (false, false)
  "Late\nA\n x\nB\n y\n  x"        => (true, true)
  "Late\nA\n x\n y\n  x"           => (true, false)
  "Late\nA\n x\nB\na\n y\n  x"     => (true, false)
  "Late\nA\n x\nB\n x\nC\n x\n  y" => (true, false)
  "Late\nA\n x\n  y\nB\n x\nC\n x" => (true, false)
  "Late\nA\n y\n  x\nB\n y"        => (false, false)
  "Late\nA\n x\n  y\n   x\nB\n x"  => (true, false)
}
