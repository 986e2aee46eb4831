# Guess What the Crews Say

A ventilation survey for a Zambian mine. A safety officer writes yes-or-no questions about heat, dust and airflow. The ventilation engineers predict what percentage of each work area's crew will say yes, their predictions lock, and then the miners answer. When the survey closes, the app sets the predictions beside the real answers, and lists the places where the engineers most underestimated trouble. They take on those visits, and the crews can read what they found.

Beside each finding is what that crew said *last time*, and the change since. That's from the latest earlier survey to have asked that area the same question, going by the order in which the crews were asked. Surveys from before there were fixes have no record of that order, so they come first, by closing day. A survey that's still open, or that left the area out, is passed over. So last time can be older than the latest asking, and a closed survey's can change when an earlier one closes. Of two surveys from before there were fixes that closed on one day, neither is the other's last time, so both may say "No earlier figure".

An engineer or an officer can also raise a *fix* on a finding, with an owner, a due day and a target. Once its owner has marked it done, the next survey that asks that crew the same question decides whether it worked. Everyone can follow that on the Fixes screen.

Two questions, or two areas' names, are *the same* whatever their capitals or spacing. Any run of white space counts as one space, including tabs, line breaks and no-break spaces, and is ignored at either end. Anything else makes them differ: a word, an accent, punctuation, a space where the other has none ("too hot" and "toohot", or "hot?" and "hot ?"), a letter from another alphabet that looks alike, or an invisible character that isn't white space, such as a zero-width space or a soft hyphen.

It's a web page and its server, written in Stet. [NOTES.md](NOTES.md) has its rules.

## Starting it
This needs Node 22.15 or later.

    ADMIN_USERNAME=admin ADMIN_PASSWORD='a long password' stet run --watch

Open http://127.0.0.1:8081 and sign in. Add the work areas, and then the people. Few miners have email, so each person gets a printed slip with a code, and uses it to choose their password. A miner whom a safety officer adds, moves or makes a new slip for is *waiting*, and can't answer until a second officer or an admin confirms them on People. To see results, you need one engineer, and three miners in one area of a survey whose minimum is 3.

## What's proved
`stet prove` shows these for every input. It takes Stet's store and sign-in on trust, and covers nothing on the page. Here an admin counts as a safety officer, except that an admin's changes make nobody wait.

Two limits apply throughout:
- The proofs are about accounts and their roles, and not about who is using one. Whoever uses a person's slip counts as that person. That only an admin gives roles is only tested.
- Which two questions are *the same* (see above) is only tested. The claims go by the function that decides it, share/text_key.stet.

**No action in the app, by a person or at midnight, can break these** (src/rules.stet):
- A survey goes through its stages in order. Only a safety officer moves it on, except that it may close by itself after its last day. Once that day has ended, nobody can extend it. Its questions, areas and minimum are fixed once it leaves the draft, and it can't be deleted once the crews are asked.
- Only an engineer predicts, in their own name, and no prediction is added, changed or removed once the crews are asked.
- Only a miner replies: once, in time, and for the area where they're recorded as working. Each reply adds one to that area's count, and nothing else changes its totals.
- Only a safety officer changes the work areas, or who works where.
- A miner whom an officer adds or gives another area is waiting, and no reply is saved from a miner who is waiting. The wait ends only when a safety officer who made none of those changes confirms them, or when the miner is deleted.
- No reply is saved from someone who predicted any area of that survey.
- A visit is only taken on or recorded by an engineer, for a place on the list. A note never changes, and no engineer adds more than 500 to a survey.
- Only an engineer or a safety officer raises a fix, with the figures of a finding in a closed survey's results and a target below them. Its finding, text and target never change, and it's never removed.
- Only its owner, while an engineer, marks an open fix done. Only a safety officer changes an open one's owner or due day, or drops one. A fix that has worked or been dropped never changes.
- Each change to a fix is the next entry in its history, in the name of whoever made it unless it's a verdict. No entry is changed or removed.
- A done fix is only judged as a survey closes, by that survey's figures for its own area and question. The area has to be in the results, and the crews asked after the fix was last marked done. That goes by the order of events, and not by the clock. If they reported no more than its target, it has worked. Otherwise it's open again, with the same owner, and due 14 days after the closing day.

**The saved data always has what the results need** (`is_valid`, in src/facts.stet). Every area has a question once the survey leaves the draft, and a prediction once the crews are asked. Predictions and totals have one figure for each of their area's questions, and no survey has an area or a question's id twice. That a new question's id is unused is checked on every call. Rows that another release saved are checked when the server starts, and it won't start on bad ones.

**What's sent is what's saved.**
- A miner's reply adds one yes to just the questions that they said yes to, and changes no other area's totals. Nothing else can add to the totals.
- An engineer's figures are saved against the questions that they were given for.
- The form that a miner or an engineer is sent has that area's questions, in the order that they're saved in. A miner's names the area where they work, and the survey's true minimum.
- An officer's new slip leaves its miner waiting. No other code makes a slip, apart from adding a person.
- A new fix has the text, owner, due day and target that were sent, and has the figures of the very finding that they were sent for.
- A complete reply from a miner who is being asked is never refused, unless they're waiting, have replied or predicted that survey. Nor is an engineer who takes on a free place on the list. That other proper calls succeed is only tested.

**The results** that a reader is sent (src/results.stet, src/ranking.stet and src/last_time.stet):
- There are none until the survey closes. They then have one finding for each question of each area that had enough replies, and no other.
- A finding has that area's own yeses and replies, their percentage to the nearest tenth, and the median of that area's predictions for that question. Its surprise is the difference.
- The biggest surprise is first. Of two equal ones, the one that more of its crew reported is first.
- The places to visit are just those areas that have a surprise above zero, once each, in order of their biggest. The counts of replies and areas leave out every area that had too few.
- A finding's last time has that same area's figures for the same question, and the title of the survey that they're from. If that survey asked it twice, they're the first's. Of the earlier surveys that have that finding in their results, it's the last to have asked its crews, and it's missing only if there are none. So an open survey's figures, or a left-out area's, are never used. Of two surveys from before there were fixes that closed on one day, neither counts as earlier. The change is the difference of the two percentages.
- Last time plays no part in a surprise, in the places to visit, or in the order of findings that don't tie.
- Working out an area's findings never crashes, short of trillions of replies, billions of rows or a damaged store. The rest of the results screen is only tested for crashes.

**No verdict is lost** (src/stages.stet and src/verdicts.stet):
- When a survey closes, early or at midnight, each fix that it can judge gets a verdict at once. Any other survey that's past its last day closes with it. If several can judge a fix, the earliest closing day decides, and then which asked its crews first.
- If a survey asked an area the same question twice, as an older one may have, the first gives the verdict. No draft that has a question twice is sent to the engineers.
- A done fix can't be dropped while a survey that has ended, and may judge it, is yet to be closed.
- No fix is marked done, reassigned or dropped if it has changed since its sender looked.

**What can be read** (src/access.stet and src/privacy.stet):
- An area's yeses and medians can only be read after the close, and only if it had enough replies.
- Apart from the median, a prediction can only be read by the account that made it, and only while that's an engineer's.
- Until a survey closes, its screen shows nobody what the crews have said, and shows no engineer or miner another person's prediction.
- A survey's screen never tells an engineer or a miner who else has replied, beyond what the results' totals give away.
- It doesn't tell anyone, even an officer, how many have replied in an area that has too few. An officer sees the count once it reaches the minimum.
- The list of surveys, a survey's screen and the refusal of a reply don't tell a waiting miner's account whether that miner has replied. After the close, their reply is in the totals like any other. This leaves out a call that's sent under a used retry key, which Stet answers without running the proved code.
- Looking up a survey gives a draft only to an officer, and gives a miner nothing until the crews are asked.
- Looking up an account to change refuses the caller's own, and gives an officer only a miner's.

"A survey's screen" here is what the server sends for it, refusals included. It leaves out the fixes beside a finding, and how long the server takes. That every action uses the last two lookups is only tested.

## What's only tested
- That the page sends what was pressed or typed, and that the screens, the drawings and the spreadsheet show the server's figures. test/large_mine.py also compares a survey of 40 areas and 40 questions with exact fractions, through the built server, and has a second survey judge a fix on each of its findings and show them as last time.
- That no other route, and no officer's screen, tells an outsider who replied, who said what, or what an engineer predicted. Also that neither last time nor anything about a fix, even a refusal, tells of an open survey's replies or a left-out area's, and that no other route gives out a count that's too small, or tells a waiting miner's account whether they replied. src/secrets.tests plays each scene with two different secrets, and compares the replies to every query and mutation.
- That the retry key which a phone keeps, if it never heard back, confirms no guess at a miner's answers, and doesn't tell a waiting miner's account whether the reply was saved. Nor does it confirm a guess at a former engineer's prediction (src/retries.tests).
- That each export asks src/access.stet before it shows a survey or changes an account, that slips work once, and that an officer's slip only ever opens a miner's account.
- What a confirmer is shown, that a proper confirmation works, and that one from a screen that's out of date confirms nobody. src/waits.tests compares any order of changes with a plain model.
- The counts of replies and of waiting miners that an officer is shown, how a pasted crew is read, and where Delete account is offered.
- The limits on a fix's owner, due day, note and reason, that proper actions on a fix succeed, and the draft that asks again, with its refusals. That a new fix is its area's only unfinished one for a question is checked on every change, and so is that no area is given another's name. src/verdicts.tests compares any order of work, surveys and midnights with a plain model.
- That spacing makes no other question or area (src/spacing.tests). test/saved_twins.py starts the built server on an earlier release's data, which has questions and areas that differ only in that way.
- The order and filters of Fixes, what a miner is told when their area has none, the histories that it shows, what's marked overdue or as needing an owner, the fixes beside a finding, and an engineer's counts.
- That the job which closes a survey runs at midnight in Zambia. That it then closes it, and not before, is proved.
- The order of findings that tie in both figures, and the visitors and notes that are shown beside a place.
- Sorting by change, that the results fit a phone, and which is last time of two older surveys that closed on one day. src/last_time.tests compares any mix of earlier surveys with a plain model.
- That Make a slip first saves just what Save would, or else makes no slip.
- That a dialog keeps what has been entered through Escape or a click beside it, and that Cancel discards it.
- That the page keeps new slips, and an engineer's unsaved predictions and visit notes, through a stray key, a link or Back.
- Screens that are out of date, people acting at once, lost replies, crashes and restarts.

## What it doesn't protect against
- **An admin.** Their changes need no confirming, so an admin could make up a crew around one miner and work out that miner's answers. With a new slip they could sign in as anyone, and so learn whether a miner has replied, answer for them, or see an engineer's predictions. The person's own password then stops working, which is the only sign of it.
- **Two officers together.** One can confirm whatever the other does, and so they can do the same to any miner. So can one officer, if the other confirms without checking.
- **An officer who keeps a confirmed miner's unused slip,** or who used it before the miner was confirmed. They can sign in as that miner, learn whether they've replied, and answer for them. So before confirming a miner, or giving them another role, hear from them that they have their own slip or chose their own password.
- **A waiting miner who is given another role.** Once their slip has been used, an admin may do that with no confirming. If it was an officer who used it, they then have a second officer's account, with which to confirm their own changes, or an engineer's, with its earlier predictions.
- **An officer can take away a miner's area,** with no second person. That silences the miner. If the crew is then asked again and the others answer as before, 2 of 4 beside last time's 3 of 5 gives away the missing miner's answer.
- **An officer can rename an area in past results,** and in its fixes, with no second person and no line in any history. Swapping two names puts each crew's findings under the other's.
- **Whoever runs the server could work out an answer.** The tables hold only totals, but the log on disk records each change and who made it. The log on standard error also has the account and the time of each reply, though not its answers, even in an area that has too few. An officer who can read it can match that account to a miner, from People's list. So the app tells miners that their answers are never shown, and not that they're anonymous. Have someone outside their line of command keep the server and its backups.
- **A phone that loses its signal as a reply is sent** keeps a note that the account tried to send one, even after Sign out. That has none of the answers, and doesn't say whether it arrived. But until the page hears back, is closed or is signed out, it still holds the answers to send again. They're off the screen, though a browser's developer tools could find them.
- **Totals say something.** If a crew all answer alike, as in "5 of 5", or all but one compare notes, the result gives the rest away. If only one or two engineers predict an area, so does the median. Two surveys that ask nearly the same crew the same question can be compared, and the results set them side by side: 8 of 9 and then 9 of 10 hints at what a newcomer said. Once an area has the minimum, its count can show that all of its crew have replied, and an officer who watches it rise can tell when someone does.
- **An officer chooses when the crews are heard.** They can close a survey early, or drop a done fix while its survey is still open, though they can't see the answers first. So a fix can work for good on the word of the first three in a crew of ten. Its history shows the drop, or how many replied. A question that's reworded judges no fix.
- **An officer can fill the server.** Nothing limits how many surveys, work areas, accounts or fixes they add.

## The code
Start with src/state.stet, which has the data, and src/rules.stet. src/access.stet says who may see and do what, and src/facts.stet has the words that the claims use. Most other files in src/ export what the screens in site/src/ call, and have their tests beside them.

    stet test     # add --thorough --scripts before a release
    stet prove    # commit what it saves in proofs/
    stet accept   # records the saved types, after they change

To look at a screen with a lifelike mine in it, run this, and open tmp/screenshots/results.png:

    echo 'ids = showcase(); signed_in("joseph").open_tab("/surveys/{ids[0]}").screenshot("results")' | stet eval src/main.stet

The page uses Stet's look, data tables, dialogs, tabs, menus, toasts, icons and MultiSelect. It leaves out extra/sortable, since questions are grouped by topic, and the data table's grid, since an engineer saves a whole area at once. Waiting miners are in plain lists and not a data table, since each crew is one decision, and none of it should be on another page. Fixes uses the data table's filters and pages, but draws cards in place of its rows, since each has a history. Stet has no part for charts, so the one here is drawn with CSS.

## Putting it online
Stet's pages are experimental.

For a hosting service, run `stet release --verify --target x86_64-linux-gnu` and then `stet deploy docker`, which adds a Dockerfile and out/backup. Ship everything in out/, and give it these settings. `stet doc DEPLOY BACKUPS` has the rest.
- HOST=0.0.0.0 serves other machines, and PORT is 8080 by default. HOSTS lists the names that people call it by, separated by commas. The server refuses any other, apart from an address or a local name such as localhost.
- STET_BEHIND_PROXY=https says that a proxy in front of it handles TLS. With no proxy, as on a local network, set it to `none`. Passwords and miners' answers then travel unencrypted.
- DATA is the folder that it saves in, which has to be on a disk that lasts. After the first start, set DATA_THERE=1, so that it won't start empty if that disk is missing. Back it up with `out/backup --from FOLDER --to NEW_FOLDER`, and never with cp.
- A release from before there were fixes won't start on this one's data, so take a backup before you upgrade.
- ADMIN_USERNAME and ADMIN_PASSWORD add an admin. If no admin can sign in, a new username adds another. Any admin can demote or disable the others, or make them a new slip.
