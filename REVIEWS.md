# Reviews

## 2027-01-08, of c157ae8

Tried in Chromium: “anything else” with timers, conflicts, mistakes and odd spellings; odd names in the table and the CSV; lengths, ties and a 0s timer; editing the text under a call; inserting twice; Undo from the text, a cell's dialog and "Wait for"; replacing the chart and getting it back; two tabs; a short window; and 300 random steps. Charts of 1,000 states, of 600 columns and of 200 levels each took under half a minute to load, walk, replace and bring back. No proved rule failed, and nothing panicked.

### Bugs, worst first

**1. A length in two parts is cut to its first part, and nothing is reported.**

    state Idle
      on lift -> Ringing
    state Ringing
      after 1min 30s -> Idle / give up

Send `lift`, and wait 70s.

- **Right:** the call is still in Ringing with 20s left, or else line 4 is a mistake. The page itself writes 90 seconds as `1min 30s`, so a user will copy that, and "Wait for" refuses the same words with a reason.
- **Seen:** "No conflicts or mistakes", and the call is in Idle. "give up" ran at 1min, for a timer called “30s”. The log's step has the time `1min` and the heading `30s`, which is easily read as the right answer.

A named timer loses its name too. Put `after 1h 30min credit -> Idle` in a parent, and `after 5min credit / warn` in the state inside it, and wait 2h. The inner line should override the parent's, or the parent's should be a mistake. But no problem is shown, and a timer called “30min credit” ends the call at 1h.

**2. Ctrl+Z in "Wait for" undoes the chart's text, and the work can be lost.**

    state A
      after 5s -> B
    state B

Pause, paste `  on lift -> A` as a new last line, and pause again. Type `45x` in "Wait for", and press Ctrl+Z there to take the slip back. Then go to the text, and press Enter.

- **Right:** Ctrl+Z takes back the typing in that field, or does nothing. Either way the chart stays, as it does for Ctrl+Z in a cell's Actions field.
- **Seen:** the field still has `45x` and the focus, but `on lift -> A` has gone from the chart, with no message. Since the field doesn't change, a user is likely to press again. After the Enter, Redo is disabled, and no step of Undo has the line.

### For the owner to decide

README.md gives each of these as a rule or a gap. I tried them, and they could hurt.

- **Should a trap that's due to lengths get a warning?** With `after 32s B -> Failed` and `after 1s A -> Calling / resend` both in Calling, each resend restarts B, so the call never leaves. With Failed leading back to Calling, no problem is shown. It's an easy slip in a SIP chart, and it's a hung line.
- **Should an inner “anything else” hide a parent's way out with no warning?** Connected has `on hang up -> Idle`, Talking and Held lead to each other, and Held has `ignore anything else`. Hanging up in Held is then ignored, with no problem and no unhandled cell. This is README.md's first open question.
- **Should an old click on a renamed event run “anything else”?** In the ticket's case 3, send `seize` and `wink`, and then rename `wink` throughout. The call now does "alarm" and is in Fault, on an event that the chart no longer has.
- **Should a click on a state's name try part of a wait?** Call has `after 1min credit`, and Held, inside it, has `after 45s recall -> Idle` and `on credit -> Warned`. From Talking at 0s, clicking Warned says "No way was found from Talking to Warned, with the timers as they are." Wait 20s, and the same click gets there.
- **Should a replaced chart outlast a key in another tab?** Replace your chart with an example in one tab, and type a letter in another. Neither tab can bring the chart back. The question before replacing does say so.
