# Guess What the Crews Say

This is a ventilation survey for a Zambian mine. It finds the underground problems that the office doesn't know about.

A safety officer writes yes-or-no questions about heat, dust and airflow. The ventilation engineers predict what percentage of each work area's crew will say yes. Their predictions then lock, and the miners answer. When the survey closes, the app lists the places where the engineers most underestimated trouble, so that they can go and look.

An engineer or an officer can then raise a *fix* for a problem, and the next survey that asks that crew the same question decides whether it worked. Beside each figure, the results also show what that crew said *last time*.

## Running a first survey
You need Stet, and Node 22.15 or later. Start an empty server from this folder:

    ADMIN_USERNAME=admin ADMIN_PASSWORD='a long password' stet run --watch

Open http://127.0.0.1:8081, and sign in as `admin` with that password. An admin can do all that a safety officer can, so you can play every part in one browser.

1. **Add the work areas.** On Work areas, add `North` and `South`.
2. **Add an engineer.** On People, press Add a person. Enter `joseph` and `Joseph`, choose the role Ventilation engineer, and press Add and make a slip. Few miners have email, so each person gets a *slip* with a code on it. Copy the code before you press Done, since it's shown only once.
3. **Add the miners.** Press Add a crew, choose North, and paste these lines. Then add `41004, Chanda` to South in the same way. Copy all four codes.

       41001, Mutale
       41002, Kabwe
       41003, Lombe

4. **Write the survey.** On Surveys, press New survey. Call it `First survey`, lower the fewest replies from an area from 5 to 3, and press Write the questions. Add the suggestions “Does cool drinking water run out before your shift ends?” and “Does the air feel still where you work?” Then press Ask the engineers, and confirm. If you write a question of your own, word it so that yes means trouble, since the app can't check that.
5. **Predict as Joseph.** Sign out, press “I have a sign-in slip”, and use Joseph's code to choose a password. Sign in as `joseph`, and open the survey. For each area, enter 50 for the water and 20 for the air, and save.
6. **Ask the crews.** Sign in as `admin`, open the survey, and press Ask the crews. Then press Lock predictions and ask.
7. **Answer as each miner.** Use their slip, sign in with their mine number, open the survey and send these answers.

   | Miner | Does the water run out? | Does the air feel still? |
   |-|-|-|
   | 41001 | Yes | Yes |
   | 41002 | No | Yes |
   | 41003 | No | No |
   | 41004 | Yes | Yes |

8. **Close the survey.** Sign in as `admin`, open it, press Close and show results, and confirm.

The results open on Places to visit, and North is the only one. By question shows both of North's *findings*:

| Question | Predicted | Crew | Surprise |
|-|-|-|-|
| Does the air feel still where you work? | 20% | 66.7% (2 of 3) | +46.7 |
| Does cool drinking water run out before your shift ends? | 50% | 33.3% (1 of 3) | −16.7 |

A *surprise* is the crew's percentage minus the engineers' median prediction, and any surprise above zero makes its area a place to visit. South had fewer than 3 replies, so it's left out, and the results count 3 replies from 1 of 2 areas. Joseph can now open the survey and press “I'll go”.

At a real mine, the admin also adds safety officers. A miner whom an officer adds, moves or makes a new slip for is *waiting*, and can't answer until a second officer or an admin confirms them on People. [NOTES.md](NOTES.md) has the rest of the rules.

## What is proved
`stet prove` shows that these hold for every input. It covers the server and not the page, and takes Stet's store and sign-in on trust. The proofs are about accounts, so whoever uses a person's slip counts as that person. An admin counts as a safety officer here, except that their changes make nobody wait.

**A survey is run fairly.**
- It goes through its stages in order. Only an officer moves it on, unless it closes by itself after its last day, which can't be extended once it has ended. It can't leave the draft with the same question twice, and its questions, areas and minimum are then fixed. It can't be deleted once the crews are asked.
- Only an engineer predicts, in their own name, and no prediction is added, changed or removed once the crews are asked.
- Only a miner replies, once, in time and for the area where they work. When their area is being asked, their first complete reply is refused just if they're waiting or they predicted that survey.
- Only an officer changes the work areas, or who works where. A miner whom an officer adds, moves or makes a slip for waits until they're deleted, or confirmed by an officer who made none of those changes.
- Each form is sent with its area's own questions, and each answer or prediction is saved against the question that it was given for.

**The results are right.**
- There are none until the survey closes. They then have one finding for each question of each area that had enough replies, and count no other area.
- Each finding has its own crew's percentage, the median of its own predictions, and their difference. The biggest surprise comes first, and of two equal ones, the one that more of its crew reported. The places to visit are just the areas that have a surprise above zero.
- Last time is that area's figure for the same question, from the latest earlier survey that has it in its results. It's missing only if there's no such survey.
- The saved data always has the questions, predictions and totals that the results need. Working out an area's findings never crashes, short of trillions of replies, billions of rows or a damaged store.

**Visits and fixes are kept honestly.**
- Only an engineer takes on or records a visit, and only for a place on the list. They can always take on one that's free. A note never changes, and no engineer adds more than 500 to a survey.
- Only an engineer or an officer raises a fix. It's saved as it was sent, with a published finding's figures and a target below them. Its finding, text and target never change.
- Only its owner marks a fix done, and only an officer reassigns or drops it. None of those succeeds if the fix has changed since its sender looked. Every change is added to its history, and a finished fix never changes.
- A done fix is judged by its own crew, as soon as a survey closes that asked them its question after it was done and had enough replies. It has worked if they reported no more than its target. Otherwise it's open again, and due 14 days after the closing day. It can't be dropped between the end of that survey's last day and the verdict.

**Secrets are kept.**
- A crew's totals and the median can only be read after the close, and only if the area had enough replies. A prediction itself can only be read by the account that made it, and only while that's an engineer's.
- What the server sends for a survey's screen tells no engineer or miner who else has replied, beyond what the totals give away. It tells nobody how many have replied in an area that has too few.
- That screen, the list of surveys and the refusal of a reply don't tell a waiting miner's account whether that miner has replied. This leaves out a call that's repeated under its retry key.
- The lookup for a survey gives a draft only to an officer, and gives a miner nothing until the crews are asked. The lookup for an account to change refuses the caller's own, and gives an officer only a miner's.

## What is only tested
- Everything on the page is only tested. That includes the drawings, the spreadsheet, reading a pasted crew, and keeping slips and typing through a stray key.
- Which two questions or names count as the same is only tested, and the proofs go by the function that decides it. Two rules are checked on every change and not proved: no area is given another's name, and no fix is raised while its area has an unfinished one for that question.
- Tests check that only an admin gives roles, that a slip works once, that every action uses the lookups above, and that the other proper calls succeed.
- Tests check that nothing else gives away a secret, including the fixes, the other routes and the retry key that a phone keeps. src/secrets.tests plays each scene with two different secrets, and compares all that the server sends.
- Tests cover the counts and waiting lists that officers see, the limits on a fix, the Fixes screen, the fixes and notes beside a finding, and the draft that asks the crews again. They also cover the order of findings that tie, and that the job which closes a survey runs at midnight in Zambia.
- Tests cover screens that are out of date, people acting at once, lost replies, crashes, restarts and data from earlier releases. test/large_mine.py runs 40 areas and 40 questions through the built server, and compares the results with exact fractions.

## What it doesn't protect against
- **An admin needs no second person.** They could make up a crew around one miner and work out that miner's answers. With a new slip they could sign in as anyone, and so learn whether a miner has replied, answer for them, or see an engineer's predictions. The only sign is that the person's own password stops working.
- **Two officers together can do the same to any miner,** since one can confirm whatever the other does. So can one officer, if the other confirms without checking.
- **An officer can keep a miner's slip,** or use it before the miner is confirmed, and then answer for them or learn whether they've replied. So before you confirm a miner, or give them another role, hear from them that they have their own slip or chose their own password.
- **An admin can give a waiting miner another role** once their slip has been used. If an officer used it, that officer now has a second officer's account with which to confirm their own changes, or an engineer's with its earlier predictions.
- **An officer can take away a miner's area** with no second person, which silences that miner. If the others then answer as before, 2 of 4 beside last time's 3 of 5 gives away the missing answer.
- **An officer can rename an area in past results and fixes,** with no second person and no line in any history. Swapping two names puts each crew's findings under the other's.
- **An officer chooses when the crews are heard.** They can close a survey early, or drop a done fix while its survey is open, though they can't see the answers first. So a fix can work for good on the word of three in a crew of ten. A question that's reworded judges no fix.
- **An officer can fill the server,** since nothing limits how many surveys, areas, accounts or fixes they add.
- **Whoever runs the server could work out an answer.** The tables hold only totals, but the log on disk records each change and who made it. The log on standard error has the account and time of each reply, which an officer could match to a miner. So the app says that answers are never shown, and not that they're anonymous. Have someone outside the miners' line of command keep the server and its backups.
- **A phone that loses its signal as a reply is sent** keeps a note that the account tried to send one, though not the answers or whether it arrived. Until the page hears back, is closed or is signed out, a browser's developer tools could find the answers in its memory.
- **Totals say something.** If a crew all answer alike, or all but one compare notes, the result gives the rest away. So does the median of one or two predictions. Two surveys of nearly the same crew can hint at what a newcomer said. Once an area has enough replies, its count can show an officer when someone replies, or that everyone has.

## Putting it online
Stet's pages are experimental.

For a hosting service, run `stet release --verify --target x86_64-linux-gnu` and then `stet deploy docker`, which adds a Dockerfile and out/backup. Ship everything in out/, and give it these settings. `stet doc DEPLOY BACKUPS` has the rest.
- HOST=0.0.0.0 serves other machines, and PORT is 8080 by default. HOSTS lists the names that people call it by, separated by commas. The server refuses any other, apart from an address or a local name such as localhost.
- STET_BEHIND_PROXY=https says that a proxy in front of it handles TLS. With no proxy, as on a local network, set it to `none`. Passwords and miners' answers then travel unencrypted.
- DATA is the folder that it saves in, which has to be on a disk that lasts. After the first start, set DATA_THERE=1, so that it won't start empty if that disk is missing. Back it up with `out/backup --from FOLDER --to NEW_FOLDER`, and never with cp.
- ADMIN_USERNAME and ADMIN_PASSWORD add an admin. If no admin can sign in, a new username adds another. Any admin can demote or disable the others, or make them a new slip.

Take a backup before you upgrade, since an earlier release may not start on a later one's data.

## Known flaws
- If Fixes is filtered to an owner who no longer has any, it shows everyone's fixes, and names that owner by their account's id.
- Full ranking scrolls sideways in a window that's 820 px wide. At 360 px a miner's tab for it is cut off, and a very long word in a question makes their form wider than the screen.
- Printed results have “Raise a fix” under each finding.
- A mine number with a slash, such as MCM/41001, is refused with a message that seems to blame the miner's name.
- Add a crew keeps a CSV file's quotes, so a miner who was pasted with them has to sign in with them.
- Disabling an account and enabling it again ends its unused slip, though People still says “Slip not used yet”.
- A disabled engineer is still shown as going to a place, until an officer releases the visit.
- A waiting miner whom a confirmer has unticked is ticked again if they're moved to another area.
- If an area is typed in “Only ask in” but not picked from the list, the question is saved for every area.

## The code
The app is written in Stet, and [AGENTS.md](AGENTS.md) says how to work on it. The page uses Stet's look, data tables, dialogs, tabs, menus, toasts, icons and MultiSelect. It leaves out extra/sortable, since questions are grouped by topic, and the data table's grid, since an engineer saves a whole area at once. Waiting miners are in plain lists, since each crew is one decision that shouldn't run onto another page. Fixes draws cards in place of the data table's rows, since each has a history. Stet has no part for charts, so the one here is drawn with CSS.
