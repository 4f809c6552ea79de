# Call State Chart Editor

This page is for switching engineers who describe a telephone call as states. You type the states as text, and it draws them as nested boxes, with a table of what every event does in every state. Unhandled events are amber, and conflicts are red. You can then walk a call through the chart, and see which actions run. It's a web page with no server, written in Stet, whose pages are experimental.

## Start it

You need Stet, and Node 22.15 or later. The first command serves the page at http://127.0.0.1:8080.

    stet run --watch
    stet test --scripts    # The page tests and the scripts need Chromium.
    stet prove
    stet release           # This writes the site to site/dist.

## Walk a call

Paste this over the page's text.

    state Idle
      on lift -> Connected

    state Connected
      entry start billing
      exit stop billing
      on hang up -> Idle / send release
      ignore lift

      state Talking
        on flash -> On Hold

      state On Hold
        on flash -> Talking
        on hang up / ring back    // This overrides Connected's.
        after 30s recall -> Idle

A `state` line begins a state, which has the lines and states that are indented under it. An `on` line is a transition: it names an event, then a target after `->`, and then any actions after `/`. With no target, the call stays where it is. `entry` and `exit` give the actions for the way in and out, `ignore` names an event that's meant to do nothing, and `after` starts a timer. **Help** has the whole notation.

The call starts in Idle. Do these in the Call panel, and its log adds a step for each.

| What you do | Time | Step | The step's lines |
|-|-|-|-|
| Click `lift`. | 0s | lift | exit Idle<br>enter Connected start billing<br>enter Talking |
| Click `flash`. | 0s | flash | exit Talking<br>enter On Hold |
| Click `hang up`. | 0s | hang up | do ring back |
| Type `45s` in "Wait for", and click Wait. | 30s | recall | exit On Hold<br>exit Connected stop billing<br>enter Idle |

Hanging up didn't end the call, since On Hold's transition overrides Connected's. The timer ended it at 30s, and the clock now says 45s.

The table has two unhandled cells, for `flash` and `hang up` in Idle. Click one to insert a transition. **Download** gives you the text, the chart as SVG, or the table as CSV.

## What's proved

These rules are proved for every chart, once it has been read from the text. Each names the files in site/src/rules that have its claims.

**Events**

- **An inner state's transition overrides its parent's** (chart.stet). An event goes to the innermost state round the call that has a transition for it, and is unhandled only if none has.
- **An “anything else” line takes just the events that its state doesn't name, and never a timer's** (chart.stet, gaps.stet). So its state has no unhandled cell, and nor has any state inside it.
- **Two transitions for one event in one state are reported, and neither is chosen** (chart.stet, problems.stet, call.stet). Each conflict is listed once, with all of its lines, even if inner states override it, and none is made up. When the event reaches a conflict, the call stays, no action runs, and the parent's transition isn't used.
- **A call does what the table and the buttons are worked out from** (call.stet, laws.stet). All three ask one function. That the cells and the buttons show its answer is only tested.

**Exits and entries**

- **A call starts in the first state** (call.stet), and goes into the first inside that, and so on. It goes down into a transition's target in the same way.
- **Exits run from the inside out and entries from the outside in, each once** (call.stet). Every state that the call leaves is exited, and every one that it comes into is entered. The target is always entered, so a transition to its own state, or to a parent, exits that first. A parent isn't disturbed if the target is inside it, and the line is its own or an inner state's.
- **That holds over a whole call, timers included** (clock.stet, laws.stet). Each step begins where the last one ended. No state is entered twice without an exit between, or exited without having been entered.
- **A step's log has the exits, then the transition's actions, then the entries** (wording.stet). Each exit or entry has one line, with just that state's actions. A transition runs all of its actions, unless a mistake was found in it. Then it runs none, and the call stays.

**Time**

- **A click on an event makes one step and takes no time** (clock.stet). Only timers make the other steps, and nothing else sends a timer's event.
- **A timer runs out at most once for each entry of its state: never early, overridden, or after the exit** (clock.stet, timer_laws.stet). Its time left is its length less the time since that entry, down to 0s. Ties go to the innermost state, and then to the earlier line. A line that's in a conflict, or in which a mistake was found, never runs out.
- **The clock never goes back, and never passes a timer that could run out** (clock.stet, timer_laws.stet).
- **Wait moves the clock by the whole length, and leaves no timer due** (clock.stet, wait_laws.stet), unless it ends at its 1,000th timer, with the clock at that one. Short of the 1,000, one wait runs the same steps at the same times as two that add up to it.

**Problems**

- **"No call can leave" is never said of a state that a call can get out of** (problems.stet, traps.stet, reach.stet), by any clicks on the buttons and any waits. It isn't proved that every trap gets a warning, and some don't.
- **Each mistake, unlisted event and doubtful line that's found in the text is in the list of problems, with its lines** (problems.stet). A doubtful line is one such as `on entry / play tone`.
- **Any text gives a chart** (reader.stet), whose targets all exist. Reading a text and walking a call always end. Neither can panic, and nor can finding the problems or a route, wording a call's log, or writing the CSV. Running out of memory isn't covered.

## What's only tested

- **How the text is read isn't proved.** If a line is misread, the proofs hold for the chart that was read, and not for the one that you meant. So only tests cover which state a line belongs to, the order of a state's lines, comments, which spellings are one name, which names are timers or “anything else”, how long a length is, which events get a column and a button, and finding mistakes, unlisted events and doubtful lines.
- **How your clicks get to the rules isn't proved.** Only tests cover making each of your waits with the length that you typed, how long a click on a timer waits, Step back, making the clicks again after an edit, and that a click on a state's name gets there by the fewest clicks.
- **The screen and the downloads aren't proved.** Only tests cover a cell's words, which other cells are unhandled, which timers are shown as running, how a time is written and that it can be typed back, placing boxes and wires, and that words are whole and inside their box.
- **The other warnings aren't proved.** Only tests cover "No call can reach", an `on` line that no timer reaches, which traps get a warning, and that a warning never changes a call.
- **Changes to the text aren't proved.** Only tests cover inserting and removing lines, Undo, and saving.

No proof rules out a panic in inserting and removing lines, in Undo, or in drawing/, state/ or views/. That a view passes the rules a real state is checked at run time.

The tests generate untidy drafts and charts that are full of short timers, with and without “anything else”. They compare each draft with what its author meant, and compare the tables, problems, logs, times and routes with a slow, plain model's. They also edit and draw generated charts. Page tests read back what the page shows and downloads, measure the Call panel, and try Undo, reloading and a second tab.

The scripts in test/ drive Chromium itself. They ask for Undo and Redo by the browser's commands and by keys on five layouts, from each field and from outside them, and check that no text appears that you never had. They also open the SVG file, and measure its words. No other browser has been tried.

## The other rules

### Indentation, names and comments

- A state has the lines below it, up to the first that's no deeper. A tab goes to the next multiple of four columns, and any kind of space counts, such as a no-break one.
- Lines that are indented under an `entry`, `exit`, `ignore` or `events` line go to the state round both.
- Case, extra spaces and invisible characters in a name don't matter, even in “anything else”. State names have to be unique in the whole chart.
- The first `/` begins a line's actions. So `on 4xx/5xx / retry` is for `4xx` alone, with the action "5xx / retry", and no problem is shown. Two events need a comma, as in `on 4xx, 5xx / retry`.
- `//` begins a comment on any line, with or without a space before it. The one exception is an address: nothing from `://` to the next space begins one. In `entry dial 9/// note` the action is `dial 9`, so an action that ends in `/` needs a space before a comment, as an address does.
- The text's colors are borrowed from JSON. So an address with the rest of its line, and whatever follows a `/*`, is gray, and runs all the same.

### Anything else

    on anything else / send STATUS
    on anything else -> Fault / alarm
    ignore anything else

- Such a line is its state's transition for any event that the state doesn't name, including those that are only listed in an `events` line. Its place among the state's lines doesn't matter. An event that the state names never falls to it, even if that event's line has a mistake or a conflict.
- It's inherited, overrides and conflicts like any other, and two in one state are one conflict. So `ignore anything else` in Talking keeps Connected's `on hang up` from running there. The table shows that, and the chart strikes out the parent's row.
- “anything else” isn't an event, so it has no column or button, and needs no listing. The log names the event that was sent, even one that an edit has since taken out of the chart. `*` is an ordinary event.
- It counts as a way in or out, for the warnings and for a click on a state's name, but only if an event with a button is left for it. Listing one more event makes it count.

### Timers

- `after 4s T303` is a transition for the event “T303”, and with no name it's for “timeout”. “timeout” and every name on an `after` line are timers throughout the chart. They override and conflict like other events, and need no listing.
- A length has one or more parts, with spaces between, which add up, as in `1min 30s`. A part is a number and then `ms`, `s`, `m`, `min` or `h`, and has to be whole milliseconds. The units go from largest to smallest, each once, and the sum can't pass 1000h. That goes for the text, "Wait for" and a cell's "After". So any time up to 1000h that the page writes can be typed back.
- The word after `after` is always taken for a length, so `after 1min30s` is a mistake. The timer's name begins at the next word that isn't a number with a unit.
- A timer starts whenever its state is entered, stops when that's exited, and doesn't repeat. Running out sends its event, so an inner `on T303` or `ignore T303` changes what happens, but not when.
- While the call is in an inner state with an `after` line of the same name, the parent's timer is overridden. It counts down, as far as 0s, but can't run out. A line with a mistake or a conflict starts no timer, but still overrides.

### Clicks and the clock

- You can click an event in the Call panel or in the chart. Its button shows its whole name, on several lines if it has to. A timer's button is disabled while it's overridden, and when none of that name is running.
- The clock starts at 0s, and timers run out only in a wait, each at its own time. Any wait ends once 1,000 timers have run out, and the log says so.
- The running timers have a strip above the clock, with the time left on each and the soonest first. It stays in view while the events' buttons scroll. If it would crowd them out, it scrolls too.
- Clicking a running timer, by its button, in the strip or by its row in the chart, waits until it runs out, stops or is overridden. Another that's due at that same time is left at 0s. The row of an inner `on` or `ignore` line that would get its event does the same.
- Clicking a state's name takes the call there, by the fewest clicks on events and on the next timer due. **The search gives up after 20,000 positions,** where a position is a state with the time left on each timer. Then it says so, and the call stays.
- When the text changes, your clicks are made again from the start, under the new lengths. A click on an event that has become a timer waits for that timer. A click on a timer that isn't running, or has become a plain event, does nothing.
- Step back undoes one event or one whole wait. It also takes away any later clicks that now do nothing.

### Mistakes

- A transition with a mistake, such as an unknown target, runs nothing, but still overrides and conflicts. A line with an unknown first word is reported and left out, with whatever is indented under it.
- The arrow is `->`. The common look-alikes, such as `→`, `-->` and `=>`, are mistakes, and so is an arrow in a name or an action.
- An `after` line can't list other events, so a comma in a timer's name is a mistake.
- “anything else” is a mistake beside other events on a line, which then runs nothing but still overrides, until one is taken out. It's a mistake in an `events` line, whose other names are still listed, and as a timer's name, where the line is left out.

### Warnings

A warning never changes what a call does, so its line still runs. These four show even while the text has mistakes.

- An `entry`, `exit`, `ignore` or `events` line gets a warning if lines are indented under it, since it may be a name such as `Exit Pending` with `state` left off. With nothing under it, such a name can't be told from an action.
- A timer's name gets one if it begins with a digit, as in `after 1min 30sec`.
- An `on` line with no target, for an event called “entry”, “enter” or “exit”, gets one that shows how to write the action, unless an `events` line lists that event. A colon after the name makes no difference.
- If the `events` lines list any event, each other one that an `on` or `ignore` line uses gets one, with a link to each of those lines. Timers and the lines under an unknown one don't count. The event keeps its column and its button.

These three wait until the text has no mistakes.

- An `on` line for a timer gets a warning, unless its state or one round it has an `after` line of that name. It never runs for that timer, so it's no way in or out.
- A state with none inside it gets one if no call can reach it or leave it.
- So does a parent that a call can reach and can't leave, unless it holds the whole chart, or a state inside it already has a "No call can leave" warning. A way out has to end outside the parent, from a state that a call can reach. So a transition that's overridden everywhere or is in a conflict is none, and nor is one that exits the parent and enters it again.

The warnings about reaching and leaving disregard lengths, and count any started timer that isn't overridden. **So a trap can go without a warning.** A 32s way out counts, even if a 1s timer always restarts it.

### The table

- Columns are in the order of any `events` lines, and then alphabetical. Unlisted timers come last, alphabetically, ending with “timeout”. A listed timer, even “timeout”, goes where its `events` line puts it.
- An empty cell counts as unhandled unless it's a parent's, where no call rests, or is for a timer.
- Click an empty cell to insert a transition, an inherited one to override it, or a conflict to remove one of its lines.
- A cell that “anything else” fills is hatched. Its full words, also in the CSV, add ", as anything else", before any ", from Call". Clicking it shows the line, and offers to insert a transition for that event alone. Only a conflict offers to remove the line, since other cells depend on it.
- When a cell takes one event out of a line, the line keeps its comment. When it removes the whole line, the comment goes too, and Undo brings both back. Any lines that were indented under it move out to its margin, so that they stay with their state.

### The chart

- The chart shows states' names whole, and shortens long rows on the page. The SVG file has every row whole too. **Past 200 characters,** a name, a length or a row's actions are cut with an ellipsis. Boxes are sized for Arial, so a viewer that puts a wider font in its place may run over them.
- An “anything else” line has one row, with one wire if it has a target. Clicking that row sends nothing.
- An ignored event, or `ignore anything else`, is drawn only if it conflicts or takes something from a parent. That includes an event that a parent's “anything else” would have had, but not one that its own state's would have.
- Wires to one state join up. In a crowded chart, other wires may share a track too, also in the SVG file. On the page, point at a row to pick out its wire.

### Undo and saving

- One step of Undo is the typing between two pauses. Deleting or replacing more than a letter at once begins a new step.
- The keys for Undo and Redo are Ctrl+Z, and Ctrl+Shift+Z or Ctrl+Y. On a layout with no Latin letters, they're where a US keyboard has them. The browser's own Undo and Redo, as in its menus, do nothing to the text. In any other field, Undo and Redo leave the chart and its history alone.
- The browser keeps one text, which its tabs share. The call and Undo last until a reload, and a change from another tab clears Undo. **Open takes a file of up to 250 KB.**

### Speed

- A large chart is slow. With 1,000 states, each edit takes about a second, and the picture about five. With the 3,000 or so that a file can have, it's about 7 and 15. The old picture is dimmed meanwhile. Hundreds of events slow it further: with 300, an edit takes about 5 seconds for 1,000 states, and 30 for 3,000.
- A long log is slow too. Each 1,000 steps take most of a second to draw, so the longest route takes about 13 seconds.
- A search tries each event that an “anything else” takes. With 200 of them, giving up takes about five seconds.

## The code

In site/src, rules/ reads and runs a chart, and drawing/ lays it out. Neither has vars or views. state/ has the text and the call, and views/ draws them and takes the keys.

The files in rules/ whose names end in laws.stet only say what has to be true of a call, and prove it. The slow model is rules/model.tests, and rules/against_model.tests compares the rules with it. The model and the spec functions repeat the code that they check on purpose, so keep them apart from it. The page tests' helpers are in views/pages.tests.

The page uses Stet's look, code field, data table, panes, zoomable, undo, uploads, icons, dialogs, menus, toasts and tooltips. It leaves out these, which might have fitted.

- It has no tree_view, since the chart and the table's first column already show the nesting.
- It doesn't use the data table's grid, since a cell is worked out from the text, and isn't a value to type or paste over.
- It has no tabs, since the point is to see the text, the chart and the table together.
- It has no combobox, since a plain select is enough to choose a target.
- It doesn't use shortcuts, since the only keys are for Undo and Redo, which that doesn't hear in a text field.
