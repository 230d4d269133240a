# Reviews

## 2027-01-08, at c0ee6d0, after the last resort

**No bug found.**

### What I tried

All of it was on the built site in Chromium, with real workers and storage.

- **The figures, against a switchboard written afresh for this review,** which shares only the made-up calls and outages. It had 142 random drafts, most with a last resort, on all four kinds of morning, with edited teams, ties, rest clauses and waits of 0:00 and 5:00. I compared every row of Compare drafts, the queue and the first call's reasons at 400 moments, 40 ladders of Who may answer with their marks, and the call targets' counts for 14 drafts. Nothing differed.
- **The last resort's controls:** mouse and touch drags, Undo and Redo by key and in the middle of a drag, a double click on the switch, Duplicate, and Delete followed by Undo.
- **Tabs and storage:** a Rename over a second tab's change, a frozen tab, a reload, full storage, and saved last resorts of 7, 305 and -5 seconds. A tab that's still running the build from before the last resort doesn't erase it, as was feared. It says that its changes couldn't be saved.
- **The rest:** bad numbers in a target, Targets while offline, and every screen at 360 px. Six drafts of 18 clauses in the ice storm took about a second on Targets.

### For the owner to decide

1. **Should the last resort override an essential clause other than language?** Today it overrides none, as SPEC.md and README.md say, though the ticket has "whoever is free to take it". On a first visit, choose draft B and switch on its last resort: it still has 313 answered and 72 abandoned. At 9:11:33, call 158, in Cree, has waited 3:00. Mary speaks Cree and is idle, but isn't a specialist, and the caller hangs up at 9:16:26.
2. **After a failed save, a second tab can stop the first from ever saving again.** Fill the site's storage, and press Duplicate, which can't be saved. In a second tab, just choose draft B. Free the storage, and go on editing in the first tab. It doesn't catch up, none of its edits is saved, and a reload loses them all. README.md says that such a tab catches up, and that edits are saved once they can be, as they are with one tab. I don't count it as a bug, since the tab says "Your changes couldn't be saved on this device" throughout, either tab's work would have to go, and the page's own 3 KB won't fill the storage.
3. **Switching the last resort off forgets its wait.** Set 0:45, switch it off to compare, and switch it on: it's at 2:00. That's what the ticket asks, but an essential clause remembers its wait. Undo brings back 0:45, until a reload.
4. **The language warning can ask for what seems done already.** Change draft A's clause 1 to "For all calls about claims". The warning says "Make language essential for all calls", which the clause seems to say. It needs "about anything" too. Morning 1 then has 53 calls in the wrong language.

Two limits that README.md already gives also hold. Two tabs that save in the same millisecond lose one edit with no warning, as they did in ten tries of ten. A deleted draft can't be brought back after a reload. I didn't try a browser crash.

## 2027-01-08, at 1539208, where the last review didn't look

**No bug found.**

### What I tried

All of it was on the built site in Chromium.

- **Long sessions.** I made about 1,750 random edits to drafts, the team, the morning and the targets, with 441 presses of Undo and Redo among them. Each press brought back the right version. At 240 points, the screen had the same words and settings as a fresh browser that opened the same save.
- **The parts that are only tested,** at those same points. I worked out the two warnings afresh, and each agent's load and longest run from their strip. I checked their calls and cut-offs, and the answered, abandoned, waiting and median figures, against the list of calls. For 1,721 waiting calls, I checked the story, the list of the pool and the map. Nothing differed.
- **The tables:** sorting the calls, the groups and the agents, searching with and without accents, and editing Team while it's sorted.
- **Doing things twice:** double clicks on each Remove, menu item and dialog button, at five sizes of window, including where the second click lands on a checkbox. Also a double tap on Remove clause, Enter held down on Remove and Delete, and Ctrl+Z inside a dialog. None changed a second thing.
- **Saved work:** odd names (half an emoji, a NUL, syllabics, markup, 100,000 characters), five kinds of damaged save, and Back to a page that had missed another tab's edits. Killing the browser during steady editing lost the last 52 seconds, which is within README.md's minute. Killing it 70 seconds after an edit lost nothing.
- **The rest:** typing a target's number while the mornings replay, editing during playback, dark mode and high contrast. Six drafts of 81 clauses in the ice storm took five seconds on Targets.

### For the owner to decide

1. **Undo keeps just the last 1,000 steps, and a held arrow key uses one for each notch.** README.md says that every edit can be undone until a reload or another tab's edit. Delete draft B. Then hold the arrow keys to run draft A's clause 2 from end to end 18 times. Undo stops after 1,000 presses, and B can't be brought back. In everyday use, holding the key from 0:30 to 1:30 and pressing Undo gives 1:25, though a drag is one step. I don't count it as a bug, since a limit that high is a fair one, but README.md should give it.
2. **In high contrast, the chosen draft's name can't be read in the list.** With forced colors emulated, it's white on white in the light theme, and black on near black in the dark one. The legends' swatches and the timeline's needle and hang-up marks vanish too, and Who waits draws answered and abandoned calls alike. The name is still above the five figures, the tables can be read, and nothing promises this mode.

The last review's four questions are still open.
