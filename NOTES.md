# Notes

## Rules that must always hold

### Who may do what
Each account has one role. Nobody can create their own, and a visitor can only sign in.

| Role | May | May not |
|-|-|-|
| Miner | Answer once per survey, for the area where they work. Read results and fixes | Predict. See a survey before the crews are asked. Answer while waiting. Do anything to a fix |
| Ventilation engineer | Predict, and see their own predictions. Read results and fixes. Take on a visit, and record what they found. Raise a fix, own one, and mark their own done | Answer. See a draft. Change or drop a fix |
| Safety officer | Write and run surveys, and see how many have taken part. Keep the list of work areas. Add miners, say where they work and make their slips. Confirm another officer's changes. Read results and fixes. Raise a fix, change its owner or due day, drop it, or ask the crews again | Answer or predict. Change anyone's account but a miner's. Confirm a miner whom they changed. Own a fix, or mark one done |
| Admin | All that a safety officer may. Add anyone, and give roles | Answer or predict. Own a fix, or mark one done |

### Surveys
1. A survey goes from draft, to engineers predicting, to crews answering, to closed. It never skips a stage or goes back. Only a safety officer moves it on, except that it closes by itself after its last day.
2. Its questions, its areas and its minimum of replies never change once it has left the draft. Once the crews have been asked, nobody can delete it.
3. Once the crews are asked, every area of a survey has a question and a prediction. Each prediction and tally has one figure for each of its area's questions. The server won't start on data that breaks this.
4. No question is added to a survey that has the same one, and no work area is given the same name as another. Two texts are *the same* whatever their capitals, their spacing or the way that an accent was typed. Any run of white space, including tabs, line breaks and no-break spaces, counts as one space, and as none at either end. Anything else makes them differ: a word, an accent, punctuation, a space where the other has none, a letter from another alphabet that looks alike, or an invisible character that isn't white space, such as a zero-width space. Fixes and last time go by this too, even in text that's already saved.

### Predictions
5. An engineer predicts only in their own name. Predictions lock at the moment that the crews may begin, and after that nobody adds, changes or removes one.
6. Nobody is shown another person's prediction, and an account is sent its own only while it's an engineer's. Results have only the median, in which a former engineer's still counts.

### Answers
7. A miner answers only while the crews are being asked, and never twice, even if they move to another area. Nobody answers a survey that they predicted, whichever area that was for.
8. Each reply is counted exactly once, and is never changed or taken back.
9. No miner's answers are ever shown, even to that miner, and nothing that's left on a phone lets anyone test a guess at them. Nobody else is told whether they replied.

### Waiting miners
10. No reply is accepted from a miner whom an officer added, moved or made a new slip for, until a second person has confirmed it. They're *waiting*, whether or not a survey is open.
11. That person is an admin or an officer, and made none of the miner's unconfirmed changes. That goes for an officer who has since been made an admin too. An admin's own change needs no confirming, and doesn't end a wait.
12. Several miners are confirmed together or not at all. If any has changed since the confirmer looked, nobody is confirmed.
13. Nothing that a waiting miner's account is shown or refused depends on whether that miner has replied, even with all that their phone has kept. A reply that they already sent still counts in the results.

### Results
14. Nothing that anyone is shown or refused depends on what the crews have said until their survey has closed. Then everyone who has an account sees the results.
15. An area with too few replies is *left out*. Nothing tells what its replies were or how many, before the close or after: not the rankings, the totals, the visits, the spreadsheet, a fix or last time. Last time doesn't even tell that it was asked. The minimum is never under 3.
16. A *finding* is one question in one area. Its *surprise* is the percentage of that area's replies that said yes, minus the engineers' median prediction. The biggest comes first, and a whole area or question is ranked by its biggest. The places to visit are the areas that have a surprise above zero.
17. A finding's *last time* is that area's figure for the same question, from a survey that asked its crews earlier. Of those that have it in their results, it's the latest to have asked. Surveys from before there were fixes have no record of that order, and come first, by closing day.

### Visits
18. A visit is only taken on or recorded for a place on the list, and one engineer has it at a time.
19. A note about a visit is in its author's name, and is never changed or removed.

### Fixes
20. A fix is raised on a finding in the results that has a yes, whatever its surprise. Its target is a whole percentage below the finding's reported one. Its finding, text and target never change.
21. Across all surveys, no fix is raised while its area has an unfinished one for the same question.
22. A fix starts *open*, and only its owner marks it *done*, with a note. Only an officer changes an open fix's owner or due day, or *drops* an unfinished one, with a reason. An action on a fix that has changed since its sender looked is refused.
23. A done fix is judged by the first survey to close that began asking the crews after it was last marked done, asked the same question in its area, and has that area in its results. Of two that close together, the one that asked its crews first judges. Any other survey leaves no trace on it.
24. A fix has *worked* only if that crew reported no more than its target, to the tenth that's shown. Nobody can say so for them, or undo their verdict. If they reported more, it's open again, with the same owner, and due 14 days after that survey's closing day.
25. A fix that has worked or been dropped is *finished*, and never changes. Every fix's history is only ever added to, and survives a restart.

## Other rules

### People and work areas
- A slip lasts a week. A new one ends the old slip, the old password and any sessions. New slips stay on the screen until Done is pressed, and the browser asks before the page is left.
- In Edit a person, Make a slip first saves the form's changes, as Save does, and its question says so if there are any. If they're refused, no slip is made, and the form stays open with the reason. Declining saves nothing.
- Add a crew splits a line at its tabs if it has any, and otherwise at its commas, and ignores empty cells at its end. That has to leave a mine number with a digit in it, and a name. Otherwise nobody is added, the text stays, and the first bad line is named. A blank line is skipped.
- A miner can't be given another role until they've used their latest slip, since an officer may have a copy of it.
- A miner who is disabled, or given another role, loses their work area. If they were waiting, they aren't listed and can't be confirmed, and are still waiting if they come back.
- Only an account that has never been used can be deleted, and Delete account is offered for no other. Nobody can change their own account.
- Correcting a miner's name, taking away their area or choosing the area that they already have doesn't make them wait.
- A waiting miner can use their slip, sign in and read results. Every open survey tells them that they must be confirmed, and nothing else.
- People lists who's waiting by work area, with each officer's latest change of each kind. Using a slip isn't a change that stops a confirmer, but a new name, area or slip is, even an admin's.
- A work area is retired and never removed, and only once nobody works there. It's then offered in no form until it's reopened.

### Running a survey
- A survey has up to 40 questions, in order of topic. Each is asked in all of the survey's areas, unless it's limited to some.
- A draft can't go to the engineers while one of its areas has no question or has been retired.
- To change a survey that has left the draft, copy it as a new one. The copy's title begins "Copy of ", unless that would take it over 80 characters.
- An engineer may skip an area, but has to give a whole percentage for every question of one that they predict. One prediction is enough for an area.
- A miner has to answer every question that their area is asked. The form warns that a total is shown even if the whole crew answers alike.
- A miner's answers leave the screen when they press Send, and come back only if the page finds that the reply wasn't saved. One whose phone loses its signal after their reply is saved is thanked when it comes back. If they've begun to wait meanwhile, the page says that it wasn't saved, as rule 13 requires, though it still counts.
- A survey's last day is within a year, and ends at midnight in Zambia. Until then an officer can move it, or close the survey sooner.
- A survey closes at its midnight even if the server only notices later. It judges before any that's closed after that, its verdicts have that time, and a fix that it may judge can't be dropped meanwhile.
- While a survey is under way, officers see which engineers have predicted each area, and how many miners have replied once it has the minimum. Until then its row has the crew's size and "Not enough yet", or "Crew too small" if the crew is under the minimum. A crew's size includes those who are waiting.
- Before asking the crews, while they answer and before closing early, officers are told how many miners are waiting in the survey's areas, if any are. That includes those who have replied.

### Results and visits
- Figures are worked out, shown and ranked to a tenth of a percent. Findings with the same surprise and the same reported figure go by the area's name, and then in the survey's order.
- The results say how many areas were left out, and don't name them. A miner is told if theirs isn't there.
- A reply stays with the area where the miner worked when they sent it. "My area" in the results is where they work now.
- On every tab of the results, a finding shows last time's survey as a link, its percentage and counts, and the *change*, or else "No earlier figure". The change is this percentage minus that one, both as shown. Full ranking can be sorted by it, and those with none are last either way. The spreadsheet ends with "Last survey", "Last time %" and "Change", which are empty where there's no figure.
- An earlier survey that's still open takes its place in the order when it closes, so a closed survey's last time can change.
- Recording a visit releases it, so that someone can go again. Its engineer or an officer can also release it.

### Fixes
- A fix says what will be done in up to 500 characters, and a note or a reason has up to 2,000. Its owner is an engineer who isn't disabled, even one who hasn't used their slip. Its due day is from today to 365 days on, and it's overdue if it's open once that day has ended in Zambia.
- When an officer changes a fix's owner or due day, only what they change has to be within the limits. So an overdue fix can keep its day, and one that needs an owner can get a new day.
- An open fix shows "Needs an owner" while its owner is disabled, deleted or no longer an engineer, and they can't mark it done. A deleted owner keeps their name in its history.
- A fix that the crew has reopened says "Didn't work" until it's marked done again or dropped, even if it gets another owner.
- Asking again makes an ordinary draft, called "Did the fixes work?", from done fixes. It asks each of their questions once, in just those fixes' areas, with the highest minimum of the surveys that they were raised on. Over 40 questions, or a retired area, is refused.
- Fixes lists the open ones first, by earliest due day, then the done ones, longest waiting first, then the finished ones, latest first. Any that tie are in the order that they were raised. It filters by area, owner and state, and a miner's starts on their own area. If that has no fixes, it says so by name, and offers the whole mine's. Times are Zambia's.
- In the results, a finding shows the fixes that were raised on it or that it judged, as they stand now. If an unfinished fix that's shown elsewhere stops another from being raised there, it links to that one. An engineer's home screen counts their open fixes, and how many of those are overdue.

### What has been typed
- Once anything in a dialog has been typed or changed, Escape or a click beside it leaves it open, with everything in it. Cancel closes it and discards the changes. Until then, either closes it, except for Add a crew.
- An engineer's unsaved figures and notes are kept on their device until they sign out. A miner's answers never are, so a reload starts the form again.

### Older data
- Miners who were saved before there were waits are confirmed.
- Of two surveys from before there were fixes that closed on the same day, neither is the other's last time. A later survey shows the one that was written last.
- A fix's note or reason that was saved before there was a limit stays whole.
- *Twins* are two questions of a survey, or two areas, that differ only in their spacing and were saved before that was refused. Both stay, each with its own findings and fixes. Twin questions stop a draft from going to the engineers, but twin areas don't. Where a survey asked an area both, the first counts for last time and for verdicts, but a fix that's raised on the second starts from the second's figures. A survey that closed without judging a twin's fix never does.
