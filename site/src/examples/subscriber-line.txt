// A subscriber's line. A conflict
// and some gaps are left to mend.

state Idle
  on lift -> Setup
  on incoming -> Ringing
  ignore digit, answer, flash
  ignore hang up, release

state Ringing
  entry ring bell
  exit stop bell
  on lift -> Connected
  on release -> Idle
  after 60s -> Idle / log missed call
  ignore digit, answer, flash, hang up

state Off Hook
  entry seize line
  exit free line
  on hang up -> Idle
  on release -> Busy Tone
  on incoming / send busy
  ignore lift, digit

  state Setup
    entry attach register
    exit free register
    after 30s setup limit -> Busy Tone

    state Dial Tone
      entry play dial tone
      exit stop tone
      on digit -> Dialing / store digit

    state Dialing
      on digit -> Dialing / store digit
      after 4s interdigit -> Ringback / route call

    state Ringback
      entry play ringback
      exit stop tone
      on answer -> Connected

  state Connected
    entry start billing
    exit stop billing
    ignore answer

    state Talking
      on flash -> On Hold

    state On Hold
      entry play music
      exit stop music
      on flash -> Talking
      on flash -> Dial Tone
      // This overrides Off Hook's.
      on hang up -> Ringing

  state Busy Tone
    entry play busy
    exit stop tone
    ignore answer, flash, release
