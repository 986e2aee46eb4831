# Notes

## Open questions
The brief leaves these open. Each says what the app does until the owner decides otherwise.

- **Do engineers predict before the crews answer, or alongside them?** Before. Predictions lock at the moment that the crews may begin, so no engineer can ask a miner what they said and then predict it.
- **How few replies are too few?** The safety officer sets that for each survey while it's a draft. It's 5 unless they change it, and never under 3.
- **What if every reply in an area agrees?** 0% and 100% are shown, since a whole crew reporting trouble is the finding that matters most. Someone who knows that a miner replied can then tell what they said, and "5 of 5" from a crew of five tells everyone. That goes against the brief's "never displayed", though the form warns miners of it. Showing such a figure only as a band, like "over 80%", would hide it in a large crew, but not in one of five.
- **May an officer replace a miner's password alone?** Yes, since few miners have email and the slip is handed over in person. So an officer who uses that slip is signed in as the miner, and is told whether they replied, which rule 11 is meant to prevent. The miner's own password stops working. Closing this would take a second person for each new slip, or no new slips while a survey is open.
- **May an officer add and move miners while the crews are being asked?** Yes, since people are hired and crews move. So an officer can move one miner to a quiet area, add made-up miners up to the minimum, answer for those, and read the real one's answers from the totals. No password stops working, so the miner may never know. Fixing each area's crew when the crews are asked, with a second person to approve it, would close this.
- **May an officer see each area's count of replies as they come in?** Yes, so that they can chase a crew that's short. But "1 reply from a crew of 1" tells them that the miner replied, against rule 11. Showing only whether an area has enough would close most of that.
- **May someone whose role changes take both parts in one survey?** Yes. An engineer whom an admin makes a miner can answer a survey that they predicted, and their prediction still counts, as it does if they're disabled. The alternative is to refuse their reply.
- **Should an area need more than one prediction?** No, since a mine may have one ventilation engineer. With one, the median is their figure, and with two, each can work out the other's.
- **May "yes" be the good answer?** No. The brief ranks by the reported percentage minus the prediction, which only finds trouble if yes means trouble. The editor asks for questions worded that way, but can't check it.
- **How is a whole area ranked?** By its biggest surprise, so that one bad problem isn't averaged away by questions that the engineers got right. A whole question is ranked in the same way.
- **Who sees the results?** Everyone who has an account, miners included.

## Rules that must always hold

### Who may do what
Each account has one role. Nobody can create their own, and a visitor can only sign in.

| Role | May | May not |
|-|-|-|
| Miner | Answer once per survey, for the area where they work. Read results | Predict. See a survey before the crews are asked |
| Ventilation engineer | Predict, and see their own predictions. Read results. Take on a visit, and record what they found | Answer. See a draft |
| Safety officer | Write and run surveys, and see how many have taken part. Keep the list of work areas. Add miners and say where they work. Read results | Answer or predict. Change anyone's account but a miner's |
| Admin | All that a safety officer may. Add anyone, and give roles | Answer or predict |

### Surveys
1. A survey goes from draft, to engineers predicting, to crews answering, to closed. It never skips a stage or goes back.
2. Only a safety officer writes a survey or moves it on, except that it closes by itself after its last day.
3. Its questions, its areas and its minimum of replies never change once it has left the draft.
4. Once the crews have been asked, nobody can delete it.

### Predictions
5. Only an engineer predicts, and only in their own name.
6. Predictions lock before any crew answers, and so before any result is shown. After that, nobody adds, changes or removes one.
7. Nobody is shown another person's prediction. Results have only the median, though that gives a figure away if only one or two predicted an area.

### Answers
8. Only a miner answers, only for the area where they work, and only while the crews are being asked.
9. Nobody answers a survey twice, even if they move to another area.
10. Each reply is counted exactly once, and is never changed or taken back.
11. No miner's answers are ever shown, even to that miner. Nobody else is told whether they replied.

### Results
12. Nobody sees a result, not even a safety officer, until the survey has closed.
13. An area with too few replies is left out of every result: the rankings, the totals, the visits and the spreadsheet.
14. A surprise is the percentage of an area's replies that said yes, minus the engineers' median prediction. The biggest comes first.
15. The places to visit are the areas that have a surprise above zero.

### Visits
16. Only an engineer takes on a visit or records one, and only for a place on the list. One engineer has a visit at a time.
17. A note about a visit is in its author's name, and is never changed or removed.

### Saved data
18. Once the crews are asked, every area of a survey has a question and a prediction. Each prediction and tally has one figure for each of its area's questions. The server won't start on data that breaks this.

## Other rules
- Figures are worked out, shown and ranked to a tenth of a percent. Of two equal surprises, the one that more of its crew reported comes first. Any that still tie go by the area's name, and then in the survey's order.
- A survey has up to 40 questions, in order of topic, and none twice. Each is asked in all of the survey's areas, unless it's limited to some.
- A draft can't go to the engineers while one of its areas has no question, or has been retired.
- An engineer may skip an area, but has to give a whole percentage for every question of one that they predict.
- The crews can't be asked until every area has at least one prediction.
- A miner has to answer every question that their area is asked.
- A survey's last day is within a year, and ends at midnight in Zambia. Until then an officer can move it, or close the survey sooner.
- While a survey is under way, officers see which engineers have predicted each area, and how many miners have replied there.
- The results say how many areas were left out, and don't name them. A miner is told if theirs isn't there.
- A reply stays with the area where the miner worked when they sent it. "My area" in the results is where they work now.
- To change a survey that has left the draft, copy it as a new one.
- An engineer's unsaved figures and notes are kept on their device until they sign out. A miner's answers never are, so a reload starts the form again.
- Recording a visit releases it, so that someone can go again. Its engineer or an officer can also release it.
- An engineer can write up to 500 notes for one survey.
- A work area is retired and never removed, and only once nobody works there. Renaming one renames it in past surveys too.
- A slip works once, within a week. A new one ends the old slip, the old password and any sessions.
- New slips stay on the screen until Done is pressed, and the browser asks before the page is left.
- A miner can't be given another role until they've used their latest slip, since an officer may have a copy of it.
- A miner who is disabled, or given another role, loses their work area. Only an account that has never been used can be deleted, and nobody can change their own.
