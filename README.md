# Guess What the Crews Say

A ventilation survey for a Zambian mine. A safety officer writes yes-or-no questions about heat, dust and airflow. The ventilation engineers predict what percentage of each work area's crew will say yes, their predictions lock, and then the miners answer. When the survey closes, the app sets the predictions beside the real answers, and lists the places where the engineers most underestimated trouble. They take on those visits, and the crews can read what they found.

It's a web page and its server, written in Stet. [NOTES.md](NOTES.md) has its rules, and the questions that the brief left open.

## Starting it
This needs Node 22.15 or later.

    ADMIN_USERNAME=admin ADMIN_PASSWORD='a long password' stet run --watch

Open http://127.0.0.1:8081 and sign in. Add the work areas, and then the people. Few miners have email, so each person gets a printed slip with a code, and uses it to choose their password. To see results, you need one engineer, and three miners in one area of a survey whose minimum is 3.

## What's proved
`stet prove` shows these for every input. It takes Stet's store and sign-in on trust, and covers nothing on the page.

No change to the saved data, by any mutation or job, can break these (src/rules.stet):
- A survey goes through its stages in order. Only a safety officer moves it on, except that it may close once its last day has ended. Its questions, areas and minimum are fixed once it leaves the draft, and it can't be deleted once the crews are asked.
- Only an engineer predicts, in their own name, and no prediction is added, changed or removed once the crews are asked.
- Only a miner replies: once, in time, and for the area where they're recorded as working. Each reply adds one to that area's count, and at most one to each question's yeses. Nothing else changes those totals.
- Only a safety officer changes the work areas, or who works where.
- A visit is only taken on or recorded by an engineer, for an area that had enough replies. A note never changes.

Here an admin counts as a safety officer. These rules would also hold if every call were refused, so that proper calls succeed is only tested.

Of what can be read (src/access.stet):
- The one function that gives out an area's totals does so only after the close, and only if it had enough replies.
- Of the two that give out anything of a prediction, one reads only the caller's own. The other gives nothing before the close. That it then gives the median, and no more, is only tested.
- No other code can look inside those rows, apart from the rules and the function that adds a reply.

Of the arithmetic (src/ranking.stet):
- A percentage is right to the nearest tenth, and the median is the median.
- The ranking has every finding once, with the biggest surprise first. An area is on the list to visit exactly if one of its surprises is above zero.

## What's only tested
- That the right answers and predictions are fed into that arithmetic, and that the screens, the drawings and the spreadsheet show its figures. test/large_mine.py also compares a survey of 40 areas and 40 questions with exact fractions, through the built server.
- That no route tells an outsider who replied, who said what, or what an engineer predicted. src/secrets.tests plays each scene with two different secrets. It finds no working arguments for a few of the officers' mutations, and names those when it runs.
- Who may see a survey or manage an account, and that a survey closes at midnight in Zambia.
- Screens that are out of date, people acting at once, lost replies, crashes and restarts.

## What it doesn't protect against
- **Whoever hands out a slip could use it.** A safety officer could sign in as a miner or make miners up, and an admin could do so for anyone. That never shows a miner's answers, but with made-up replies an officer could work out a real one from the totals.
- **Whoever runs the server could work out an answer.** The tables hold only totals, but the log on disk records each change and who made it. So the app tells miners that their answers are never shown, and not that they're anonymous. Have someone outside their line of command keep the server and its backups.
- **Totals say something.** If a crew all answer alike, or all but one compare notes, the result gives the rest away. If only one or two engineers predict an area, so does the median. An area's count of replies can show that all of its crew have replied.

## The code
Start with src/state.stet, which has the data, and src/rules.stet. src/access.stet says who may see and do what. Most other files in src/ export what the screens in site/src/ call, and have their tests beside them.

    stet test     # add --thorough --scripts before a release
    stet prove
    stet accept   # records the saved types, after they change

To look at a screen with a lifelike mine in it, run this, and open tmp/screenshots/results.png:

    echo 'ids = showcase(); signed_in("joseph").open_tab("/surveys/{ids[0]}").screenshot("results")' | stet eval src/main.stet

The page uses Stet's look, data tables, dialogs, tabs, menus, toasts, icons and MultiSelect. It leaves out extra/sortable, since questions are grouped by topic, and the data table's grid, since an engineer saves a whole area at once. Stet has no part for charts, so the one here is drawn with CSS.

## Putting it online
Stet's pages are experimental.

For a hosting service, run `stet release --verify --target x86_64-linux-gnu` and then `stet deploy docker`, which adds a Dockerfile and out/backup. Ship everything in out/, and give it these settings. `stet doc DEPLOY BACKUPS` has the rest.
- HOST=0.0.0.0 serves other machines, and PORT is 8080 by default. HOSTS lists the names that people call it by, separated by commas. The server refuses any other, apart from an address or a local name such as localhost.
- STET_BEHIND_PROXY=https says that a proxy in front of it handles TLS. With no proxy, as on a local network, set it to `none`. Passwords and miners' answers then travel unencrypted.
- DATA is the folder that it saves in, which has to be on a disk that lasts. After the first start, set DATA_THERE=1, so that it won't start empty if that disk is missing. Back it up with `out/backup --from FOLDER --to NEW_FOLDER`, and never with cp.
- ADMIN_USERNAME and ADMIN_PASSWORD add an admin. If no admin can sign in, a new username adds another. Any admin can demote or disable the others.
