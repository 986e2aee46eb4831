# Notes

## Open questions
Each says what the app does until the owner decides otherwise.

- **Should two areas whose names differ only in spacing stop a draft that has both?** Twin questions do. Twin areas don't, since each has its own crew, and neither is ever the other's last time.

## Rules that must always hold

### Who may do what
Each account has one role. Nobody can create their own, and a visitor can only sign in.

| Role | May | May not |
|-|-|-|
| Miner | Answer once per survey, for the area where they work. Read results and fixes | Predict. See a survey before the crews are asked. Answer while waiting. Do anything to a fix |
| Ventilation engineer | Predict, and see their own predictions. Read results and fixes. Take on a visit, and record what they found. Raise a fix, own one, and mark their own done | Answer. See a draft. Change or drop a fix |
| Safety officer | Write and run surveys, and see how many have taken part. Keep the list of work areas. Add miners, say where they work and make their slips. Confirm another officer's changes. Read results and fixes. Raise a fix, change its owner or due day, drop it, or ask the crews again | Answer or predict. Change anyone's account but a miner's. Confirm a miner whom they changed. Own a fix, or mark one done |
| Admin | All that a safety officer may. Add anyone, and give roles. Their own changes need no confirming | Answer or predict. Own a fix, or mark one done |

### Surveys
1. A survey goes from draft, to engineers predicting, to crews answering, to closed. It never skips a stage or goes back.
2. Only a safety officer writes a survey or moves it on, except that it closes by itself after its last day.
3. Its questions, its areas and its minimum of replies never change once it has left the draft.
4. Once the crews have been asked, nobody can delete it.

### Predictions
5. Only an engineer predicts, and only in their own name.
6. Engineers predict first. Predictions lock at the moment that the crews may begin, and so before any result is shown. After that, nobody adds, changes or removes one.
7. Nobody is shown another person's prediction, and an account is sent its own only while it's an engineer's. Results have only the median, in which a former engineer's still counts. One prediction is enough for an area, though with one or two the median gives a figure away.

### Answers
8. Only a miner answers, only for the area where they work, and only while the crews are being asked.
9. Nobody answers a survey twice, even if they move to another area. Nobody answers a survey that they predicted, whichever area that was for, and their prediction still counts.
10. Each reply is counted exactly once, and is never changed or taken back.
11. No miner's answers are ever shown, even to that miner, and nothing that's left on a phone lets anyone test a guess at them. Nobody else is told whether they replied. An area's total is shown even if it's 0% or 100%, as in "5 of 5", and the form warns of that.

### Results
12. Nobody sees a result, not even a safety officer, until the survey has closed. Then everyone who has an account does, miners included.
13. An area with too few replies is left out of every result: the rankings, the totals, the visits and the spreadsheet. Nobody is told how many replied there, before the close or after. An officer sets the minimum in the draft. It's 5 unless they change it, and never under 3.
14. A surprise is the percentage of an area's replies that said yes, minus the engineers' median prediction. The biggest comes first, and a whole area or question is ranked by its biggest.
15. The places to visit are the areas that have a surprise above zero.

### Visits
16. Only an engineer takes on a visit or records one, and only for a place on the list. One engineer has a visit at a time.
17. A note about a visit is in its author's name, and is never changed or removed.

### Saved data
18. Once the crews are asked, every area of a survey has a question and a prediction. Each prediction and tally has one figure for each of its area's questions. The server won't start on data that breaks this.

### Waiting miners
19. No reply is accepted from a miner whom an officer added, moved or made a new slip for, until a second person has confirmed it. They're *waiting*, whether or not a survey is open.
20. That person is an admin or an officer, and made none of the miner's unconfirmed changes. That goes for an officer who has since been made an admin too. An admin's own change needs no confirming, and doesn't end a wait.
21. Several miners are confirmed together or not at all. If any has changed since the confirmer looked, nobody is confirmed.
22. Nothing that a waiting miner's account is shown or refused depends on whether that miner has replied, even with all that their phone has kept. A reply that they already sent still counts in the results.

### Fixes
23. A fix is raised on a finding in the results that has a yes, whatever its surprise. Its target is a whole percentage below the finding's reported one. Its finding, text and target never change.
24. Across all surveys, no fix is raised while its area has an unfinished one for the same question. Questions are the same if the editor would refuse one as a repeat of the other. It ignores capitals, and any run of white space counts as one space, even in text that's already saved.
25. A fix starts *open*, and only its owner marks it *done*, with a note. Only an officer changes an open fix's owner or due day, or *drops* an unfinished one, with a reason.
26. A done fix is judged by the first survey to close that began asking the crews after it was last marked done, asked the same question in its area, and has that area in its results. Of two that close together, the one that asked its crews first judges. Any other survey leaves no trace on it.
27. A fix has *worked* only if its own area's crew, asked after it was done, reported no more than its target, to the tenth that's shown. Nobody can say so for them, or undo their verdict. If they reported more, it's open again, with the same owner, and due 14 days after that survey's closing day.
28. A fix that has worked or been dropped is *finished*, and never changes.
29. Nothing about a fix depends on the replies to a survey that hasn't closed, or on what a left-out area's replies were, or how many.
30. A fix's history is only ever added to, and survives a restart.
31. An action on a fix that has changed since its sender looked is refused.

### Last time
32. A finding's *last time* is that same area's figure for the same question, as in rule 24, from a survey that asked its crews earlier. Of those that have it in their results, it's the latest to have asked. Surveys with no record of that order come first, by closing day.
33. Last time tells nothing of the replies to a survey that hasn't closed, or of a left-out area's, or even that the area was asked.
34. It changes no surprise, no place to visit, no fix and no order that the results open in.

## Other rules
- Yes always means trouble. The editor asks for questions worded that way, but can't check it.
- Figures are worked out, shown and ranked to a tenth of a percent. Of two equal surprises, the one that more of its crew reported comes first. Any that still tie go by the area's name, and then in the survey's order.
- On every tab of the results, a finding shows last time's survey as a link, its percentage and counts, and the *change*, or else "No earlier figure". The change is this percentage minus that one, both as shown. Full ranking can be sorted by it, and those with none are last either way. The spreadsheet ends with "Last survey", "Last time %" and "Change", which are empty where there's no figure.
- An earlier survey that's still open, or that left the area out, is passed over for last time. When the open one closes it takes its place in the order, so a closed survey's last time can change.
- Of two surveys that have no record of their order and closed on the same day, neither is the other's last time. A later survey shows the one that was written last.
- A survey has up to 40 questions, in order of topic, and none twice. Each is asked in all of the survey's areas, unless it's limited to some.
- A draft can't go to the engineers while it has twin questions, or while one of its areas has no question or has been retired.
- An engineer may skip an area, but has to give a whole percentage for every question of one that they predict.
- The crews can't be asked until every area has at least one prediction.
- A miner has to answer every question that their area is asked.
- A miner's answers leave the screen when they press Send, and come back only if the page finds that the reply wasn't saved. One whose phone loses its signal after their reply is saved is thanked when it comes back. If they've begun to wait meanwhile, the page says that it wasn't saved, as it would of a reply that never arrived, though it still counts.
- A survey's last day is within a year, and ends at midnight in Zambia. Until then an officer can move it, or close the survey sooner.
- While a survey is under way, officers see which engineers have predicted each area, and how many miners have replied once it has the minimum. Until then its row has the crew's size and "Not enough yet", or "Crew too small" if the crew is under the minimum. A crew's size includes those who are waiting.
- Before asking the crews, while they answer and before closing early, officers are told how many miners are waiting in the survey's areas, if any are. That includes those who have replied.
- A waiting miner can use their slip, sign in and read results. Every open survey tells them that they must be confirmed, and nothing else.
- Correcting a miner's name, taking away their area or choosing the area that they already have doesn't make them wait. Miners who were saved before there were waits are confirmed.
- People lists who's waiting by work area, with each officer's latest change of each kind. Using a slip isn't a change that stops a confirmer, but a new name, area or slip is, even an admin's.
- A waiting miner who is disabled, or given another role, isn't listed and can't be confirmed. They're still waiting if they come back.
- Add a crew splits a line at its tabs if it has any, and otherwise at its commas, and ignores empty cells at its end. That has to leave a mine number with a digit in it, and a name. Otherwise nobody is added, the text stays, and the first bad line is named. A line of nothing but spaces or tabs is skipped.
- The results say how many areas were left out, and don't name them. A miner is told if theirs isn't there.
- A reply stays with the area where the miner worked when they sent it. "My area" in the results is where they work now.
- To change a survey that has left the draft, copy it as a new one.
- An engineer's unsaved figures and notes are kept on their device until they sign out. A miner's answers never are, so a reload starts the form again.
- Recording a visit releases it, so that someone can go again. Its engineer or an officer can also release it.
- An engineer can write up to 500 notes for one survey.
- A fix says what will be done in up to 500 characters. Its owner is an engineer who isn't disabled, even one who hasn't used their slip. Its due day is from today to 365 days on, as a survey's last day is, and it's overdue if it's open once that day has ended in Zambia.
- A fix's note, or the reason for dropping it, has up to 2,000 characters. Longer ones that were saved before that limit stay whole.
- When an officer changes a fix's owner or due day, only what they change has to be within the limits. So an overdue fix can keep its day, and one that needs an owner can get a new day.
- An open fix shows "Needs an owner" while its owner is disabled, deleted or no longer an engineer, and they can't mark it done. A deleted owner keeps their name in its history.
- A fix that the crew has reopened says "Didn't work" until it's marked done again or dropped, even if it gets another owner.
- A survey closes at its midnight even if the server only notices later. It judges before any that's closed after that, its verdicts have that time, and a fix that it may judge can't be dropped meanwhile.
- Asking again makes an ordinary draft, called "Did the fixes work?", from done fixes. It asks each of their questions once, in just those fixes' areas, with the highest minimum of the surveys that they were raised on. Over 40 questions, or a retired area, is refused. It changes no fix.
- Fixes lists the open ones first, by earliest due day, then the done ones, longest waiting first, then the finished ones, latest first. Any that tie are in the order that they were raised. It filters by area, owner and state, and a miner's starts on their own area. If that has no fixes, it says so by name, and offers the whole mine's. Times are Zambia's.
- In the results, a finding shows the fixes that were raised on it or that it judged, as they stand now. An engineer's home screen counts their open fixes, and how many of those are overdue.
- No work area can be given another's name. Names are compared as questions are, in rule 24.
- *Twins* are two questions of a survey, or two areas, that differ only in their spacing and were saved before that was refused. Both stay, each with its own findings and fixes. Where a survey asked an area both, the first counts for last time and for verdicts, but a fix that's raised on the second starts from the second's figures. A survey that closed without judging a twin's fix never does.
- A work area is retired and never removed, and only once nobody works there. Renaming one renames it in past surveys too.
- A slip works once, within a week. A new one ends the old slip, the old password and any sessions.
- In Edit a person, Make a slip first saves the form's changes, as Save does, and its question says so if there are any. If they're refused, no slip is made, and the form stays open with the reason. Declining saves nothing.
- Once anything in a dialog has been typed or changed, Escape or a click beside it leaves it open, with everything in it. Cancel closes it and discards the changes. Until then, either closes it, except for Add a crew.
- New slips stay on the screen until Done is pressed, and the browser asks before the page is left.
- A miner can't be given another role until they've used their latest slip, since an officer may have a copy of it.
- A miner who is disabled, or given another role, loses their work area. Only an account that has never been used can be deleted, and Delete account is offered for no other. Nobody can change their own account.
