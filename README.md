# Call Overflow Rule Builder

This page is for the supervisor of twelve home agents across rural Canada. You write clauses that say who may take each call, and which of them relax as the caller waits. A set of clauses is a draft. The page replays the same morning under each draft, and shows who waits and who is overworked.

Every rate and every person in it is made up, so it shows trade-offs and forecasts nothing. It has no server, and keeps your drafts in the browser. It's written in Stet, whose pages are experimental, and has only been tried in Chromium.

## Try it

You need Stet, and Node 22.15 or later. Run this in the project's folder, and open http://127.0.0.1:8080.

    stet run --watch

On a first visit there are three drafts, and draft A is chosen. Its French callers hang up more often than its English ones, and one more clause can help them.

1. Look at the five figures at the top. Draft A has 373 calls answered, 14 abandoned and 2 agents overworked.
2. Open **Who waits**. It shows that 10 of the 112 French callers hung up.
3. Open **Targets**, which takes a moment to replay twenty mornings. Under draft A it says "Meets 2 of 4".
4. Press **Add clause**, and choose "Must not be kept for French callers". The new clause relaxes at 1:00, so the agents who speak French are held back from any other call for its first minute.
5. Look again. Now 374 calls are answered, 13 are abandoned and nobody is overworked, and Who waits shows that 7 French callers hung up.
6. Go back to Targets, which now says "Meets 3 of 4". Luc is overworked on 7 mornings, and 10 are allowed. Only the Cree target is missed, since 88 of 688 Cree callers hung up, which is 12.8%.

Undo takes the clause away again. To keep both versions, press Duplicate before you edit, and then open Compare drafts.

## What is proved, and what is only tested

A proof holds for any clauses, team and shift. **The proofs cover the working out, and not the screens.** It's only tested that each rule is given the right draft, last resort, counts, call or moment, and that its answer reaches the right place on the page, in the right words. The proofs also take the table of towns and regions as given, and don't show that the page never stops with an error.

- **Calls.** It's proved that an essential clause never relaxes, that an agent holds one call at a time, and that no call is lost. The other rules under [Who gets a call](#who-gets-a-call) are proved too, along with what each requirement means, which calls a clause covers, and which clauses the last resort cuts short. For a call's length, the proof covers just working it out. That the replay then uses it, and how much of a call is left after a cut-off, are only tested.
- **Mornings.** It's proved that the clauses can't change a morning's calls or outages, that the calls are in order of arrival, and that no two of an agent's outages overlap. The rest of making up a morning is only tested.
- **Replay.** The reasons, their order and their countdowns are proved, as are Next holdup and the moment at which a call is watched. The story of a call and the list of its pool are only tested.
- **Who may answer.** Each agent's wait, and the clauses that keep them out for good, are proved. Grouping the agents into steps, the "Last resort" mark and the warnings under the five figures are only tested.
- **Figures.** The median and "9 in 10" waits, each group's callers, the loads and overwork are proved. An agent's counts of calls and cut-offs, and their longest run, are only tested.
- **Compare drafts.** Which drafts get a Best mark is proved. The figures that are compared, and whether more or less is better in each row, are only tested.
- **Targets.** The counts, verdicts, scores, rounding and worst mornings are proved, as are the strip of a target about calls and who is named for overwork. It's proved that a call in the wrong language takes the verdicts away, and that the right twenty mornings are judged, with none left from before an edit. The overwork strip, the count in "met on 14 of 20", the progress and opening a worst morning are only tested. It's also only tested that Replay shows the same mornings, and that a draft with no verdicts keeps its figures.
- **Edits.** The rules under [What an edit changes](#what-an-edit-changes) are proved. The other edits, such as dragging the last resort, are only tested, and so are double clicks, Undo, Redo, saving and all that's shared between tabs.

A saved workspace is checked each time that it's read. Every shift is checked too, and is refused if its calls are out of order or after the close, if a caller has no patience, or if an agent's outages overlap.

## The page's rules

### Drafts and clauses

- You can have up to six drafts. Every edit is replayed at once.
- Each clause is a sentence. It's either essential, or a preference that relaxes after a wait that you set.
- Language starts out essential, but you may make it a preference. The page then warns you, and counts the calls in the wrong language. That's any call that was ever with an agent who doesn't speak its language, which doesn't stop it from counting as answered.
- Each draft has a last resort, which says "enough waiting" without changing the waits that you tuned. It's off in the examples. It starts at 2:00 each time that you switch it on, and you can set 0:00 to 5:00 in five-second steps. Every screen's figures follow it.
- A preference with a longer wait than the last resort is cut short. It says so, and keeps its own wait for when you switch the last resort off.
- Delete, Remove clause and Rename change just the thing that you picked, or nothing. Remove clause doesn't ask first, and a double click on it removes just one.

### What an edit changes

- Duplicating, renaming or deleting a draft leaves the other drafts, the team, the morning and the targets alone. A copy has the same clauses and last resort. Delete never goes ahead without a yes.
- Adding, changing or removing a clause leaves the draft's other clauses alone, and switching the last resort changes none.
- Editing a target leaves all else alone. Changing an agent's language or training changes nothing else about them.

### Who gets a call

The agents whom the clauses allow to take a call are its pool. An agent is idle when they're neither talking nor offline.

- **An essential clause never relaxes,** even at the last resort, so a caller can go on waiting while an agent who fails one is idle. If language is essential for all calls about anything, nobody gets an agent who doesn't speak theirs. If rest is, agents get a full minute between calls.
- **A preference holds until its wait is up,** or until the last resort if that's sooner, and no longer. Both go by the caller's whole wait. Before the last resort, the clauses treat a caller just as they would without it. A pool never shrinks because its caller has waited longer.
- **Nobody waits while an agent in their pool is idle.**
- **Nobody jumps the queue.** An agent never takes a call while an earlier one that they may take is left waiting. A call goes to the idle agent in its pool who has gone longest without one, or to the first listed on a tie.
- **An agent holds one call at a time,** and none while offline. A caller has one agent at a time.
- **A call takes as long as the agent's training needs,** unless it's cut off. That's 30% longer with basic training than with a specialist, and 80% longer with none.
- **A caller is only cut off when their agent's line drops.** They go back to their place in the queue, and their wait goes on from where it stopped.
- **Every call ends up answered, abandoned or still waiting,** and one that has ended stays ended. A wait is the seconds spent in the queue, and a caller hangs up just when it reaches their patience. One who was cut off only counts as answered if they get through again. A call that's under way at the close is answered.

### Mornings and their figures

- A morning has a kind, such as Ice storm, and a number. Its shift runs from 8:00 to 11:00. A first visit shows morning 1, and New calls goes on to the next.
- The five figures at the top are for the chosen draft on that one morning, and are labelled with both.
- The waits include callers who hung up or were still waiting, as they stood at 10:59:59. A median or "9 in 10" wait is the shortest that covers that share of the callers.
- An agent's load is their seconds on calls out of their seconds online. They're overworked at 85% or more.

### The screens

- **Replay** plays the shift on a map. Each chip in the queue has its call's number. The queue scrolls to the call that's picked, and the page stays put, so on a small screen you may still have to scroll down to the queue.
  - Pick a waiting call to see every reason why each idle agent isn't offered it. There's always at least one, and never a false one. The agents who will be let in soonest come first.
  - A reason's countdown is exact, if the agent stays free and the caller keeps waiting. It names whichever ends the reason first: the agent's rest, the clause's own wait or the last resort, as in "last resort in 0:29". A tie goes to the earlier in that list.
  - A holdup is a stretch in which a call waits while an agent is idle. Next holdup visits the start of every one. Several may begin in one second, so the clock may stay put between presses.
  - Watching a call goes to a holdup if it had one, and otherwise to its wait if it had one.
- **Who may answer** shows the wait at which each agent joins one kind of caller's pool, taking them all to be rested. It names the essential clauses that keep out each agent who never joins. Any steps for waits longer than the last resort fold into one at its wait, marked "Last resort". If that caller has no such steps, nothing is marked.
- **Who waits** has the waits by language, topic or region, and a list of every call.
- **Who's overworked** has each agent's calls, outages and load.
- **Compare drafts** puts the drafts side by side. In each row, a draft is marked Best just when it beats at least one other, and none beats it. A draft with any call in the wrong language on that morning gets no mark, and the rest are marked as if it weren't there. A notice above the figures names it, and counts those calls.
- **Targets** judges every draft against your service targets.
- **Team** lets you change an agent's languages, training or line.

With forced colors, or high contrast, the chosen draft has the system's highlight, and the map follows the theme. Marks keep colors of their own, which their swatches share. On Who waits, an answered call is then a small dot, an abandoned one is a diamond, and one that's still waiting is a thick ring.

### Targets

You can have up to eight targets, which all the drafts share. A first visit has four, and if you remove them all, they stay gone. Each is one of three sentences, which you choose when you add it:

- At least 70% of [all calls] about [anything] are answered within 2:00.
- At most 10% of [Cree calls] about [anything] hang up.
- No agent is overworked on more than 10 of the 20 mornings.

Percentages are whole, from 0 to 100. Waits are 0:00 to 10:00, in five-second steps, and mornings are 0 to 20. Anything else is refused. A number is set when you press Enter or leave its field. The sentence lies across the top of its row, and in a narrow window its drafts go three abreast.

- **The mornings are always 1 to 20** of the chosen kind, with your team, whichever is on show. Every draft gets the same twenty, each exactly as Replay plays it.
- **The calls are pooled.** A call is in time if it ends up answered, its whole wait is at most the limit, and it wasn't in the wrong language. Callers who hung up or were still waiting stay in the total.
- **A target is met just when the exact counts meet it,** and equality does. A draft's score is the number of targets that it meets.
- **A percentage has one decimal, and is rounded against the draft:** in time down, and hang-ups up. So it never seems to meet a target that's missed, or to miss one that's met.
- **For a target about calls, the strip judges each morning alone.** One with no such calls is neither met nor missed, is left out of both numbers in "met on 14 of 20", and is never the worst. The worst morning goes by exact share.
- **An overwork cell names the agent who is overworked on most mornings,** or the first listed on a tie. It has their count, and its strip shows those mornings. Their worst morning has their highest load in whole percents. If nobody is ever overworked, the cell says so instead.
- **A worst morning is the earliest on a tie.** Pressing it opens that draft and morning, in Who waits for a target about calls, and in Who's overworked for one about overwork.
- **A draft with any call in the wrong language in the twenty gets no verdicts, strips or score.** It keeps its figures and worst mornings, and says how many such calls it had.
- **No figure from before an edit is shown as current,** whichever tab made it. The mornings are only replayed while Targets is open, and the page shows progress and can still be used. Three drafts take a second or two on four cores, and six heavy ones about eight. They're kept until a reload, or an edit to how the draft routes calls, the team or the kind of morning. So editing a target or choosing a draft needs no new wait.

### Undo

- The last 1,000 steps can be undone, until you reload or edit in another tab.
- Each edit to a draft, the team, the morning or the targets is a step, unless it changed nothing. Choosing a draft isn't an edit.
- On a clause's slider or the last resort's, one drag or one press of a key is one step, however long you hold it. The step also ends when you leave the slider. On a dropdown, each choice is a step.

### Saving, and other tabs

The drafts, the team, the morning, the targets and the choice of draft are your workspace. It's saved at each change, and there's no export.

- **The storage belongs to one browser on one device.** Clearing the site's data erases it, and so does closing a private window. A crash can lose the last minute's edits.
- **A saved workspace that makes no sense is set aside** for the examples, with a warning. So is one with a target or a last resort that you couldn't have set. At the next save, its text moves to `workspace.unread` in the browser's storage. A workspace from before there were targets gets the usual four, and a draft from before there was a last resort has it off.
- **Tabs of one browser share the workspace,** including which draft is chosen, so two windows can't show two drafts' replays. A hidden tab catches up when it's shown again. One that has still missed a save refuses its next edit, catches up and says so. Two tabs that save within a few milliseconds can lose one edit.
- **Rename and Delete change nothing if another tab has changed any draft** since their dialog opened, and ask you to try again. A change that was undone still counts, unless this tab missed it altogether. Choosing a draft doesn't count, and nor does editing the team, the morning or the targets.
- **The storage holds about 5 MB, and the page says so if it's full.** Edits then last only while the tab is open, until a later one can be saved, which saves them all. The tab keeps them, and its own chosen draft, even if another tab chooses a draft, or the saved workspace is erased or damaged.
- **Another tab's saved edit wins over unsaved ones.** When their tab catches up, it says that they were dropped, and Undo can't bring them back. After that it saves as usual. If only a choice of draft is unsaved, it gives way to any save without a word.

## Working on it

    stet test       # some of the tests need Chromium, and --scripts adds high contrast
    stet prove
    stet release    # writes the site to site/dist

The code is in site/src, in three folders.

- **rules** has the rules and their claims, with no vars or views. Start with promises.stet.
- **state** has the vars. A view reads the workspace from plan.stet, and its replay from figures.stet. It changes the workspace through edits.stet, or through picking.stet from a dialog. Under those, history.stet has Undo, and saving.stet has the storage and the other tabs.
- **views** has the markup, with its styles. A screen goes by `plan.applied_clauses`, which have the last resort worked in. Only the editor uses a draft's own `clauses`.

### The tests

The page's tests share the helpers in helpers.tests. The three models below, expected.tests and the claims' spec functions look like copies of the code on purpose, so keep them apart from what they check.

- The replay, the loads and most of the page's figures are compared with a plain switchboard in rules/model.tests. It plays whole mornings, and the varied little shifts of rules/drawn.tests, with and without a last resort.
- The targets' findings are compared with a plain judge in rules/report.tests, which uses that switchboard.
- Saving is compared with a plain account in state/unsaved.tests, over long runs of edits, full storage and another tab's saves.

Small cases are worked by hand. The page is also opened on generated workspaces, and its controls are tried against a second tab's saves, both heard and missed. The tests only simulate the workers that replay the twenty mornings. Real ones were tried by hand, and so was the page doing that work itself when it's offline. test/high_contrast.mjs measures pictures of every screen of the built site, with forced colors in both themes. Those are Chromium's emulation, and a real Windows theme hasn't been tried.

### Stet's parts

The page uses Stet's look, icons, avatar, data_table, undo, tabs, menus, dialog, toasts, tooltips and shortcuts. These might have fitted, and were left:

- sortable, since the order of clauses has no effect, and dragging them would suggest that it does.
- panes, since the rules need just one width, and go above the results on a phone.
- zoomable, since the map is a sketch with no more detail to find.
- combobox and MultiSelect, since no field has more than nine choices but a target's wait, and those are times in order, which a plain select finds as you type.
- diff_view, since drafts are compared by their results.
- A slot's own notice of a failed save, since it would stay up after the tab had caught up with another. The page draws one in the same words.
