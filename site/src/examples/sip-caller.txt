// The calling side of a SIP session,
// much simplified. Every event is
// accounted for.

events dial, hang up
events 1xx, 2xx, failure, BYE

state Idle
  on dial -> Inviting
  on BYE / send 481
  ignore hang up, 1xx, 2xx, failure

state Session
  entry reserve ports
  exit free ports
  on failure -> Idle / send ACK
  on BYE / send 481
  ignore dial, 1xx

  state Inviting
    entry send INVITE
    on 2xx -> Confirmed / send ACK

    state Calling
      on 1xx -> Proceeding
      on hang up -> Abandoned
      after 32s Timer B -> Idle

    state Proceeding
      entry play ringback
      exit stop tone
      on hang up -> Canceling

  state Confirmed
    entry start media
    exit stop media
    on 2xx / send ACK
    on BYE -> Idle / send 200
    on hang up -> Closing

  state Ending
    on 2xx -> Closing / send ACK
    after 32s -> Idle
    ignore hang up

    // A CANCEL has to wait for a 1xx.
    state Abandoned
      on 1xx -> Canceling

    state Canceling
      entry send CANCEL

    state Closing
      entry send BYE
      on 2xx, failure -> Idle
      on BYE / send 200
