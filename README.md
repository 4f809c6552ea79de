# Call State Chart Editor

Type a telephone call's states as text, and get a chart of nested boxes and a table of what every event does in every state. Unhandled events are amber, and conflicts are red. It's a web page with no server, written in Stet, whose pages are experimental.

    state Idle
      on lift -> Connected

    state Connected
      entry start billing
      exit stop billing
      on hang up -> Idle / send release
      ignore lift

      state Talking
        on flash -> On Hold

      state On Hold
        on flash -> Talking
        on hang up / ring back    // This overrides Connected's.
        after 30s -> Idle

- **Walk a call** by clicking events, in the Call panel or in the chart. The log lists each exit and entry action. Click a state's name to get there by the fewest events.
- **Click an empty cell** to insert a transition, an inherited one to override it, or a conflict to remove one of its lines.
- **Download** the text, the chart as SVG, or the table as CSV. **Help** has the whole notation.

To run it, with Node 22.15 or later:

    stet run --watch    # serves it at http://127.0.0.1:8080
    stet test           # the page tests need Chromium
    stet prove
    stet release        # writes the site to site/dist

## Open questions

The spec leaves these open. This is what the page does today.

- **Can several timers run at once?** No. A timeout is one event, so two in a state conflict even if their lengths differ, and an inner state's overrides its parent's even if it's longer. No clock runs, and you click the timeout like any other event.
- **Does a parent's transition to a state inside it exit the parent?** No. But a transition to its own state, or to a parent, exits that and enters it again.

## The rules, and what's proved

These are proved for every chart, by the claims in nesting.stet, chart.stet and call.stet, in site/src/rules.

- **An inner state's transition overrides its parent's.** An event goes to the innermost state round the call that has a transition for it, and is unhandled only if none has.
- **Exits run from the inside out and entries from the outside in, each once.** Every state that the call leaves is exited, and every one that it comes into is entered. It never exits a state that it isn't in, or enters one that it's still in. A transition's target is always entered, and a parent that's round both of its ends isn't disturbed.
- **Two transitions for one event in one state are a conflict, and neither is chosen.** Every such pair is found, even if inner states override it. When the event reaches a conflict, the call stays where it is, no action runs, and the parent's transition isn't used.

The proofs begin with a chart that has been read, and end with lists of states and conflicts. They're about calls that return, so they don't rule out a panic.

**Everything else is only tested.** Reading the text and walking a call are compared with a plain model, on generated charts. Inserting and removing lines, and placing boxes and wires, are tried on generated charts too. Page tests read back the table and its counts, the problems, the log's actions, the picture and the downloads, and try Undo, reloading and a second tab.

## Other things that you'd notice

- The first state in the text, or in a parent, is the one that's entered.
- Case and extra spaces in a name don't matter. State names have to be unique in the whole chart.
- A transition with a mistake, such as an unknown target, runs nothing, but still overrides and conflicts. A line with an unknown first word is reported and left out, with whatever is indented under it.
- An empty cell counts as unhandled unless it's a parent's, where no call rests, or is for the timeout.
- A state that no call can reach or leave gets a warning, once the text has no mistakes.
- Columns are in the order of any `events` lines, and then alphabetical, with the timeout last.
- When the text changes, the call's events are sent again from the start.
- The chart shortens long text, and leaves out an ignored event unless it overrides or conflicts. Wires to one state join up. In a crowded chart others may share a track too, so point at a row to pick out its wire.
- The browser keeps one text, which its tabs share. The call and Undo last until a reload, and a change from another tab clears Undo. Open takes a file of up to 250 KB.

## The code

In site/src, rules/ reads and runs a chart, and drawing/ lays it out. Neither has vars or views. state/ has the text and the call, and views/ draws them.

The page uses Stet's look, code field, data table, panes, zoomable, undo, uploads, icons, dialogs, menus, toasts and tooltips. It leaves out these, which might have fitted:

- tree_view, since the chart and the table's first column already show the nesting.
- The data table's grid, since a cell is worked out from the text, and isn't a value to type or paste over.
- tabs, since the point is to see the text, the chart and the table together.
- combobox, since a plain select is enough to choose a target.
- shortcuts, since the only keys are for Undo and Redo, which it doesn't hear in a text field.
