# Notes

## Open questions
The brief leaves these open. Each says what the app does until the owner decides otherwise.

- **Do engineers predict before the crews answer, or alongside them?** Before. Predictions lock at the moment that the crews may begin, so no engineer can ask a miner what they said and then predict it.
- **How few replies are too few?** The safety officer sets that for each survey while it's a draft. It's 5 unless they change it, and never under 3.
- **What if every reply in an area agrees?** 0% and 100% are shown, since a whole crew reporting trouble is the finding that matters most. Someone who knows that a miner replied can then tell what they said. The app never says who replied, and the form tells miners about this before they answer.
- **May "yes" be the good answer?** No. The brief ranks by the reported percentage minus the prediction, which only finds trouble if yes means trouble. The editor asks for questions worded that way, but can't check it.
- **How is a whole area ranked?** By its biggest surprise, so that one bad problem isn't averaged away by questions that the engineers got right. A whole question is ranked in the same way.
- **Who sees the results?** Everyone who has an account, miners included.

## Rules that must always hold

### Who may do what
Each account has one role. Nobody can create their own, and a visitor can only sign in.

| Role | May | May not |
|-|-|-|
| Miner | Answer once per survey, for the area where they work. Read results | Predict. See a survey before the crews are asked |
| Ventilation engineer | Predict, and see their own predictions. Read results. Take on a visit, and record what they found | Answer. See a draft |
| Safety officer | Write and run surveys, and see how many have taken part. Keep the list of work areas. Add miners and say where they work. Read results | Answer or predict. Change anyone's account but a miner's |
| Admin | All that a safety officer may. Add anyone, and give roles | Answer or predict |

### Surveys
1. A survey goes from draft, to engineers predicting, to crews answering, to closed. It never skips a stage or goes back.
2. Only a safety officer writes a survey or moves it on, except that it closes by itself after its last day.
3. Its questions, its areas and its minimum of replies never change once it has left the draft.
4. Once the crews have been asked, nobody can delete it.

### Predictions
5. Only an engineer predicts, and only in their own name.
6. Predictions lock before any crew answers, and so before any result is shown. After that, nobody adds, changes or removes one.
7. Nobody is shown another person's prediction. Results have only the median, which is one engineer's own figure if nobody else predicted that area.

### Answers
8. Only a miner answers, only for the area where they work, and only while the crews are being asked.
9. Nobody answers a survey twice, even if they move to another area.
10. Each reply is counted exactly once, and is never changed or taken back.
11. No miner's answers are ever shown, even to that miner. Nobody else is told whether they replied.

### Results
12. Nobody sees a result, not even a safety officer, until the survey has closed.
13. An area with too few replies is left out of every result: the rankings, the totals, the visits and the spreadsheet.
14. A surprise is the percentage of an area's replies that said yes, minus the engineers' median prediction. The biggest comes first.
15. The places to visit are the areas that have a surprise above zero.
