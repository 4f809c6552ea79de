# Reviews

## 2027-01-08, of c157ae8

Tried in Chromium: “anything else” with timers, conflicts, mistakes and odd spellings; odd names in the table and the CSV; lengths, ties and a 0s timer; editing the text under a call; inserting twice; Undo from the text, a cell's dialog and "Wait for"; replacing the chart and getting it back; two tabs; a short window; and 300 random steps. Charts of 1,000 states, of 600 columns and of 200 levels each took under half a minute to load, walk, replace and bring back. No proved rule failed, and nothing panicked.

### Bugs, worst first

**1. A length in two parts is cut to its first part, and nothing is reported.**

    state Idle
      on lift -> Ringing
    state Ringing
      after 1min 30s -> Idle / give up

Send `lift`, and wait 70s.

- **Right:** the call is still in Ringing with 20s left, or else line 4 is a mistake. The page itself writes 90 seconds as `1min 30s`, so a user will copy that, and "Wait for" refuses the same words with a reason.
- **Seen:** "No conflicts or mistakes", and the call is in Idle. "give up" ran at 1min, for a timer called “30s”. The log's step has the time `1min` and the heading `30s`, which is easily read as the right answer.

A named timer loses its name too. Put `after 1h 30min credit -> Idle` in a parent, and `after 5min credit / warn` in the state inside it, and wait 2h. The inner line should override the parent's, or the parent's should be a mistake. But no problem is shown, and a timer called “30min credit” ends the call at 1h.

**2. Ctrl+Z in "Wait for" undoes the chart's text, and the work can be lost.**

    state A
      after 5s -> B
    state B

Pause, paste `  on lift -> A` as a new last line, and pause again. Type `45x` in "Wait for", and press Ctrl+Z there to take the slip back. Then go to the text, and press Enter.

- **Right:** Ctrl+Z takes back the typing in that field, or does nothing. Either way the chart stays, as it does for Ctrl+Z in a cell's Actions field.
- **Seen:** the field still has `45x` and the focus, but `on lift -> A` has gone from the chart, with no message. Since the field doesn't change, a user is likely to press again. After the Enter, Redo is disabled, and no step of Undo has the line.

### For the owner to decide

README.md gives each of these as a rule or a gap. I tried them, and they could hurt.

- **Should a trap that's due to lengths get a warning?** With `after 32s B -> Failed` and `after 1s A -> Calling / resend` both in Calling, each resend restarts B, so the call never leaves. With Failed leading back to Calling, no problem is shown. It's an easy slip in a SIP chart, and it's a hung line.
- **Should an inner “anything else” hide a parent's way out with no warning?** Connected has `on hang up -> Idle`, Talking and Held lead to each other, and Held has `ignore anything else`. Hanging up in Held is then ignored, with no problem and no unhandled cell. This is README.md's first open question.
- **Should an old click on a renamed event run “anything else”?** In the ticket's case 3, send `seize` and `wink`, and then rename `wink` throughout. The call now does "alarm" and is in Fault, on an event that the chart no longer has.
- **Should a click on a state's name try part of a wait?** Call has `after 1min credit`, and Held, inside it, has `after 45s recall -> Idle` and `on credit -> Warned`. From Talking at 0s, clicking Warned says "No way was found from Talking to Warned, with the timers as they are." Wait 20s, and the same click gets there.
- **Should a replaced chart outlast a key in another tab?** Replace your chart with an example in one tab, and type a letter in another. Neither tab can bring the chart back. The question before replacing does say so.

## 2027-01-08, a second look, of 8f3844f

Tried in Chromium, on the released site, where the first review hadn't looked: Open with files that are empty, cut short, in other encodings, full of control characters, or picked twice; the SVG file; Undo from the browser, from Help, and with nothing focused; Tab and composed letters in the text; a second tab that's only opened, frozen, or reached by Back; dragging and zooming the chart; a collapsed pane, a phone and dark mode; shrinking a chart under a scrolled table; the largest lengths; a log of 12,000 steps; and charts with many states and many events at once.

On 150 random charts with timers, conflicts and “anything else”, the page's cells, time left and 1,994 logged steps matched a model written for this review, and all 1,279 wires ended on their targets. No proved rule failed, and nothing panicked. The code hasn't changed since the review above, so its two bugs are still open.

### One more bug

**3. The browser's own Undo can join an old chart onto the present one.** Start with this text, and reload.

    state A
      on x -> B
    state B
      on y -> A

Select all, and paste this over it, with a line break at its end.

    state C
      on p -> D
    state D
      on q -> C

Click C's cell for `q`, and "Insert this line". Then click in the text, and give the browser's Undo command, as its Edit menu and right-click menu do.

- **Right:** `ignore q` is taken back, as it is by the Undo button and by Ctrl+Z, or else nothing changes. Undo should never give a text that the user never had.
- **Seen:** `ignore q` stays, and all of the first chart is added below the second. There are now four states, with "No call can reach" for A and B, and that text is there after a reload. If the paste had no last line break, two lines are joined as `on q -> Cstate A`. The Undo button does take the damage back, until a reload.

Ctrl+Z does the same when the key's letter is `я`, as on a Russian layout. That key also failed to bring back a replaced chart. On a first visit I typed a chart over the Subscriber line, and replaced it with "A small start". Four presses did nothing, and the fifth added the whole Subscriber line to the end. I sent the command and the key through Chromium's DevTools protocol, with no real menu or keyboard.

### For the owner to decide

Each of these follows from the notation, or is a gap that README.md names. I tried them, and they could hurt.

- **Should `on entry / play tone` get a warning?** It's a common way to write an entry action, but here it makes an event called “entry”. Entering the state plays no tone, and the page says "No conflicts or mistakes". The SVG file is the same, byte for byte, as for `entry play tone`. The clues on the page are a new column and button, and a row that isn't in italics.
- **Should `on 4xx/5xx / retry` get a warning?** It's read as the event `4xx`, with the action "5xx / retry". Put it in Trying, inside a Call that has `on 4xx -> Idle` and `on 5xx -> Idle`. No problem is shown, and `5xx` ends the call with no retry. The same name in an `events` line is a mistake.
- **Should the SVG file keep whole names and actions?** `Awaiting Release Complete (user)` and `Awaiting Release Complete (network)` are both drawn as "Awaiting Release Complete…". `entry stop T308; send RELEASE COMPLETE; free channel` loses its last action. Someone who has only the file can't get them back.
- **Should wires to different states share a track in a small chart?** They did in 2 of the 150 charts, which had 9 states with 11 wires, and 8 with 14. In the first one's SVG file, the wires of two neighboring rows merge and part again, so a reader could swap their targets.
- **Should README.md's times for a large chart allow for its events?** It says about a second for each edit with 1,000 states, and 7 with 3,000. In a ring of states with one transition each, a key took 0.4s with 1,000 states and 10 events, 5s with 300 events, and 29s with 3,000 states and 300 events. A 106 KB file of 2,000 states and 4,000 events froze the page for about four minutes. I doubt that a real chart is that wide, so I don't count it as a bug.
