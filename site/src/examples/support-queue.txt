// A support line's menu and queue.
// What if the caller presses # while
// waiting? The table knows.

events ring, 1, #, agent free, hang up

state Idle
  on ring -> Answered
  ignore 1, #, agent free, hang up

state Answered
  entry open call record
  exit close call record
  on hang up -> Idle
  ignore ring, agent free

  state Menu
    entry play prompt
    on 1 -> Queued
    on # -> Voicemail
    after 8s -> Menu

  state Queued
    entry join queue
    exit leave queue
    on agent free -> With Agent
    on hang up -> Idle / log loss
    after 5min -> Voicemail
    ignore 1

  state With Agent
    entry bridge agent
    exit free agent
    on 1, # / relay digit

  state Voicemail
    entry start recording
    exit save message
    on # -> Menu
    after 2min -> Idle
    ignore 1
