# Call Overflow Rule Builder

A page for the supervisor of twelve home agents across rural Canada. You write clauses that say who may take each call and what relaxes as the caller waits, and the page replays the same made-up morning under each draft. It has no server, and keeps your drafts in the browser.

It's written in Stet, whose pages are experimental, and has only been tried in Chromium.

    stet run --watch    # serves it at http://127.0.0.1:8080, with Node 22.15 or later
    stet test           # some of the tests need Chromium, and --scripts adds high contrast
    stet prove
    stet release        # writes the site to site/dist

## What the owner has decided

- **Whether language is essential is the supervisor's choice.** A call in the wrong language still counts as answered.
- **Tabs share the chosen draft,** so two windows can't show two drafts' replays.
- **Next holdup visits every holdup,** so the clock may stay put between presses.
- **Drafts stay in the browser, with no export.** That storage has its limits:
  - It belongs to one browser on one device. Clearing the site's data erases it, and so does closing a private window.
  - A crash can lose the last minute's edits.
  - Two tabs that save within a few milliseconds can lose one edit.
  - It holds about 5 MB. If it's full, the page says so, and edits last only while the tab is open, until a later one can be saved. That saves them all, even if another tab has chosen a draft meanwhile, and until then the tab keeps its own chosen draft.
  - If another tab saves an edit first, the saved work wins. The tab with unsaved edits catches up, at the latest by refusing its next edit. It says that they were dropped, and Undo can't bring them back. After that it saves as usual.

## Using it

Pick a draft, or duplicate one. Each clause is a sentence, and is either essential or relaxes after a wait that you set. Every edit is replayed at once, and the last 1,000 steps can be undone until you reload or edit in another tab. On a clause's slider or the last resort's, one drag or one press of a key is one step, however long you hold it. A step also ends when you leave the slider, and one that changed nothing isn't kept. Delete asks first. Remove clause doesn't, and a double click on it removes just one. Delete, Remove clause and Rename change just the thing that you picked, or nothing.

Mornings are numbered. A first visit shows morning 1, and *New calls* goes on to the next. The five figures at the top are for the chosen draft on that one morning, and are labelled with both.

- **Replay** plays the shift on a map. Each chip in the queue has its call's number. Pick a waiting call to see why each idle agent isn't offered it. A holdup is a stretch in which a call waits while an agent is idle, and *Next holdup* visits the start of each in turn. The queue scrolls to the call that's picked, and the page stays put, so on a small screen you may still have to scroll down to the queue.
- **Who may answer** shows how one kind of caller's pool widens, and which essential clauses keep out each agent who never joins it.
- **Who waits** has the waits by language, topic or region, and a list of every call.
- **Who's overworked** has each agent's calls, outages and load.
- **Compare drafts** puts up to six drafts side by side, and marks the best in each row. A draft with any call in the wrong language on that morning gets no mark, and the rest are marked as if it weren't there. A notice above the figures names it, and counts those calls.
- **Targets** judges every draft against your service targets, over twenty mornings.
- **Team** lets you change an agent's languages, training or line.

**With forced colors,** or high contrast, the chosen draft has the system's highlight, and the map follows the theme. Marks keep colors of their own, which their swatches share. On Who waits, an answered call is a small dot, an abandoned one is a diamond, and one that's still waiting is a thick ring.

Something to try: in draft A, French callers hang up far more often than the rest. See if a clause can help them.

## The last resort

Each draft has a *Last resort*, which says "enough waiting" without changing the waits that you tuned. It's off in the examples, and in drafts from before there was one. Each time that you switch it on it starts at 2:00, and you can set 0:00 to 5:00 in five-second steps.

- **Every preference relaxes** from the second that a caller's whole wait reaches it, counting their wait before any cut-off. Until then, the clauses treat them just as they would without it. The order of callers and the choice among free agents don't change.
- **An essential clause still never relaxes.** So a caller can wait past the last resort while an agent who fails one is idle. To let anyone at all take the call, switch off Essential too.
- **A preference with a longer wait is cut short.** It says so, and keeps its own wait for when you switch the last resort off.
- **Every screen's figures follow it,** Targets included.
- **In Replay,** a reason that it ends sooner reads "last resort in 0:29". On a tie with the clause's own wait or the agent's rest, the reason reads as it would without it.
- **Who may answer** folds the steps for longer waits into one at the last resort's wait, marked "Last resort". If that caller has no such steps, nothing is marked.
- **It's saved, duplicated, undone and shared between tabs** as clauses are. One drag or one press of a key is one step to undo.

## Targets

You can have up to eight, shared by all drafts. Each is one of three sentences:

- At least 70% of [all calls] about [anything] are answered within 2:00.
- At most 10% of [Cree calls] about [anything] hang up.
- No agent is overworked on more than 10 of the 20 mornings.

Percentages are whole, from 0 to 100. Waits are 0:00 to 10:00, in five-second steps, and mornings are 0 to 20. Anything else is refused. Targets are saved, undone and shared between tabs as clauses are, and changing them doesn't stop another tab's Rename or Delete. A first visit, or a workspace from before there were targets, has four. If you remove them all, they stay gone.

- **The mornings** are always 1 to 20 of the chosen kind, with your team, whichever is on show. Every draft gets the same twenty, each exactly as Replay plays it.
- **The calls are pooled.** A call is in time if it ends up answered, its whole wait is at most the limit, and it was never with an agent who doesn't speak its language. Callers who hung up or were still waiting stay in the total.
- **A target is met** just when the exact counts meet it, and equality does. The percentage has one decimal, and is rounded against the draft: in time down, and hang-ups up.
- **The strip** judges each morning alone. One with no such calls is neither met nor missed, and is left out of both numbers in "met on 14 of 20".
- **The worst morning** goes by exact share, and is the earliest on a tie. Pressing it opens Who waits for that draft and morning. A change of morning is one step to undo.
- **An overwork cell** names the agent who is overworked on most mornings, or the first listed on a tie, and has their count and strip. Their worst morning has their highest load in whole percents, is the earliest on a tie, and opens Who's overworked. If nobody is ever overworked, the cell says so instead.
- **A draft with any call in the wrong language** in the twenty gets no verdicts, strips or score. It keeps its figures and worst mornings, and says how many such calls it had.
- **No figure from before an edit is shown as current,** whichever tab made it. Replaying takes some seconds, in which the page shows progress and can still be used. Editing a target or choosing a draft needs no new wait.

## The rules that it keeps

The rules on the left are proved for any clauses, team and shift. The claims are in site/src/rules, and promises.stet is the place to start.

**The proofs cover the working out, and not the screens.** It's only tested that each rule is given the right draft, last resort, counts, call or moment, and that its answer reaches the right place on the page, in the right words. That goes for every rule here, and the right-hand column has any other gap. The proofs also take the table of towns and regions as given, and don't show that the page never stops with an error.

| Who gets a call: proved | Only tested |
|-|-|
| **An essential clause never relaxes,** even at the last resort. No call that it covers goes to an agent who fails it. If language is essential for all calls about anything, nobody gets an agent who doesn't speak theirs. If rest is, agents get a full minute between calls. What each requirement means, and which calls a clause covers, are proved too. | |
| **A preference holds until its wait is up,** or until the last resort if that's sooner, and no longer. A caller's pool never shrinks because they've waited longer. | |
| **Once a caller reaches the last resort, only an essential clause can keep an idle agent from them.** Before then, or with it off, the clauses treat them as usual. A clause counts as cut short just when the last resort shortens its wait. | |
| **Nobody waits while an agent who may take the call is idle,** which means neither talking nor offline. | |
| **Nobody jumps the queue.** An agent never takes a call while an earlier one that they may take is left waiting. A call goes to the free agent in its pool who has rested longest. | |
| **An agent holds one call at a time,** and none while offline. A caller has one agent at a time, and is only cut off when that agent's line drops. | |
| **A call takes as long as the agent's training needs, unless it's cut off.** Working out that length is proved. | That the replay then uses that length, and how much of a call is left after a cut-off. |
| **Every call ends up answered, abandoned or still waiting,** and is counted as what it is. A wait is the seconds spent in the queue, and a caller hangs up just when it reaches their patience. A call that has ended stays ended. | |
| **The clauses can't change the morning's calls or outages.** The calls are in order of arrival, and no two of an agent's outages overlap. | The rest of making up a morning. |

| Explanations and figures: proved | Only tested |
|-|-|
| **Replay gives every reason why an idle agent isn't offered a call, and no false one.** There's always at least one. The agents who will be let in soonest come first. | The story of the call, and the list of its pool. |
| **A reason's countdown is exact,** if the agent stays free and the caller keeps waiting. It names whichever ends the reason first: the agent's rest, the clause's own wait or the last resort. A tie goes to the earlier in that list. | |
| **Next holdup skips none,** even if several begin in one second. Watching a call goes to a holdup if it had one, and otherwise to its wait if it had one. | |
| **Who may answer has the exact wait at which each rested agent joins a pool,** or just the clauses that keep them out for good. | Grouping the agents into steps, the "Last resort" mark, and the warnings under the five figures. |
| **A median or "9 in 10" wait** is the shortest that covers that share of the callers, and a group has just its own callers. | |
| **A load is the seconds on calls out of the seconds online,** and overwork is 85% or more. | The counts of calls and cut-offs, and the longest run. |
| **A draft with a call in the wrong language never gets a Best mark, and never changes another's.** That's any call that was ever with an agent who doesn't speak its language. Among the other drafts, one is marked just when it beats at least one of them, and none beats it. | The figures that are compared, and whether more or less is better in each row. |

| Targets and edits: proved | Only tested |
|-|-|
| **A target reads Met just when the exact counts meet it, and the draft had no call in the wrong language.** That covers counting the calls, and the mornings of overwork. One call in the wrong language takes away every verdict, strip and score. A score is the number of targets met. | That a draft with such a call keeps its figures. |
| **A percentage is rounded against the draft,** so it never seems to meet a target that's missed, or to miss one that's met. | |
| **For a target about calls, the strip judges each morning alone, and the worst morning goes by exact share.** It's the earliest on a tie, and never one with no such calls. | The count in "met on 14 of 20". |
| **The agent who is named for overwork** has the most such mornings, and is the first listed on a tie. Their worst morning has their highest load, and is the earliest on a tie. Nobody is named just when nobody is ever overworked. | Their strip. |
| **Targets are judged on all of mornings 1 to 20.** Mornings that were replayed with other clauses, another team or another kind of morning never stand in for them. | That Replay shows the same mornings, the progress, and opening a worst morning. |
| **Duplicating, renaming or deleting a draft leaves the other drafts alone,** and the team, the morning and the targets too. A copy has the same clauses and last resort. Delete never goes ahead without a yes. | Refusing a Rename or Delete after another tab's change. |
| **Adding, changing or removing a clause leaves the draft's other clauses alone,** and switching the last resort changes none. Editing a target leaves all else alone. Changing an agent's language or training changes nothing else about them. | The other edits, such as dragging the last resort. Also double clicks, saving, sharing between tabs, undo and redo. |

**Checked as it runs.** Whatever makes a shift, it's refused if its calls are out of order or after the close, if a caller has no patience, or if an agent's outages overlap. A saved workspace that makes no sense, or has a target or a last resort out of range, is set aside for the examples, with a warning. At the next save, its text moves to `workspace.unread` in the browser's storage.

**How it's tested.** The replay, the loads and most of the page's figures are compared with a plain switchboard in rules/model.tests, which calls none of the rules' functions. It plays whole mornings, and the little shifts of rules/drawn.tests, whose topics, towns, lines, languages and outages all vary, with and without a last resort. The targets' findings are compared with a plain judge in rules/report.tests, which uses that switchboard. Small cases are worked by hand. The page is also opened on generated workspaces, and its controls are tried against a second tab's saves, both heard and missed. Saving is compared with a plain account in state/unsaved.tests, over long runs of edits, full storage and another tab's saves. The tests only simulate the workers that replay the twenty mornings. Real ones were tried by hand, and so was the page doing that work itself when it's offline. test/high_contrast.mjs measures pictures of every screen of the built site, with forced colors in both themes. Those are Chromium's emulation, and a real Windows theme hasn't been tried.

## What the brief left open

- A shift runs from 8:00 to 11:00. Every rate and every person in it is made up, so it shows trade-offs and forecasts nothing.
- The caller who rang first is served first, by the agent in their pool who has gone longest without a call. If agents tie, it's the one who is listed first.
- A call takes 30% longer with basic training than with a specialist, and 80% longer with none.
- If a line drops, the caller goes back to their place in the queue, and their wait goes on from where it stopped. They only count as answered if they get through again. A call that's under way at the close is answered.
- The waits include callers who hung up or were still waiting, as they stood at 10:59:59.
- An agent is overworked if calls take 85% or more of their time online.
- Language starts out essential, but you may make it a preference. The page then warns you, and counts the calls that were taken in the wrong language.
- Tabs of one browser share a workspace, including which draft is chosen. A hidden tab catches up when it's shown again. One that has still missed a save refuses its next edit, catches up and says so.
- Unsaved edits are kept if the saved workspace is erased or damaged, since there's then no saved work to win. A choice of draft that couldn't be saved isn't an edit, and gives way to another tab's save without a word.
- Rename and Delete have a rule of their own. If another tab has changed any draft since the dialog opened, they change nothing and ask you to try again. A change that was undone still counts, unless this tab missed it altogether. Choosing a draft doesn't count, and nor does changing the team, the morning, its calls or the targets.
- A target's number is set when you press Enter or leave its field. Its kind of sentence is chosen when it's added.
- A target's sentence lies across the top of its row. In a narrow window, its drafts go three abreast.
- An overwork strip shows the mornings on which the named agent was overworked.
- The twenty mornings are only replayed while Targets is open, and are kept until a reload, or an edit to how the draft routes calls, the team or the kind of morning. Three drafts take a second or two on four cores, and six heavy ones about eight.

## The code

site/src/rules has the rules, with no vars or views. state has the vars, and views has the markup with its styles. A replay is given `Draft.applied_clauses()`, which has the last resort worked in. A draft's own `clauses` keep the waits that were set.

It uses Stet's look, icons, avatar, data_table, undo, tabs, menus, dialog, toasts, tooltips and shortcuts. These might have fitted, and were left:

- sortable, since the order of clauses has no effect, and dragging them would suggest that it does.
- panes, since the rules need just one width, and go above the results on a phone.
- zoomable, since the map is a sketch with no more detail to find.
- combobox and MultiSelect, since no field has more than nine choices but a target's wait, and those are times in order, which a plain select finds as you type.
- diff_view, since drafts are compared by their results.
- A slot's own notice of a failed save, since it would stay up after the tab had caught up with another. The page draws one in the same words.
