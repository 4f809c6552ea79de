state Idle
  on lift -> Off Hook

state Off Hook
  entry seize line
  exit free line
  on hang up -> Idle

  // Indent a state to nest it.
  state Dial Tone
