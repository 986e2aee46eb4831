# Reviews

The bugs in these two reviews are fixed, apart from the second's third, about the owner filter. That one and the smaller things are still open. The owner has settled each question as the app does it, and README.md gives those limits.

## 2027-01-09, of 4080945
I read all of the server and the page, and tried them in scenes, through the built server and in Chromium. That covered strangers, repeats, callers at once, a kill, an upgrade from before fixes, stale screens, lost replies, shared phones, midnight, old slips, odd text and dates, 1,600 findings, 4,000 accounts and a pasted crew of 150. I found three bugs. No count, median, ranking or change was wrong.

### Bugs, worst first
**1. One safety officer can read another person's prediction.**
- Input: Joseph, Natasha and Peter predict 20, 77 and 5 for North. Four miners reply, and the survey closes. The admin makes Natasha a miner. Grace, an officer, makes her a new slip, uses it, and opens the results as Natasha, whom nobody has confirmed.
- Right: only the median, 20%. Rule 7 says that nobody is shown another person's prediction. README.md lets only an admin see one in this way, and its limits on an officer's slip all need a second person to confirm it.
- Seen: "Predicted 20% · Crew 100% (4 of 4) · You said 77%".

**2. One stray key or click throws away an engineer's note about a fix.**
- Input: on Fixes, Joseph presses Mark done and types a note. He then presses Escape, or clicks beside the dialog, and presses Mark done again.
- Right: the note is still there, or he's asked first. It can have 2,000 characters. NOTES.md says that an engineer's unsaved notes are kept until they sign out, and README.md said that what an engineer has typed survives a stray key.
- Seen: the dialog closes with no warning, the field is empty, and the text is nowhere on the page. Escape does the same in Raise a fix. After a reload or Back, a notice does show the text.

**3. A space that nobody can see makes a different question, so last time and a verdict are missed.**
- Input: February asked North "Does the air feel still?", and 8 of 9 said yes. A fix on that, with a target of 30, is done. March asks the same with two spaces before "still", and closes with 0 of 10.
- Right: February, 88.9% (8 of 9) and a change of −88.9, and the fix has worked. The two questions are drawn letter for letter alike, so nothing was reworded. Rule 24 goes by what the editor refuses as a repeat, but a survey has "none twice", so it should refuse this.
- Seen: "No earlier figure", and the fix stays done with no verdict. The editor also took "Is it too hot?" four times in one survey: plain, with two spaces, with a line break and with a no-break space. The miner's form showed four questions that look the same. "North Face" can be added twice as a work area in the same way.

### For the owner to decide
README.md or NOTES.md allows each of these. I tried them, and they could hurt someone.
- **Should taking away a miner's area need a second person?** After a survey with 3 of 5, Grace alone took away one miner's area and asked again. The results showed 2 of 4 beside "Last time: 3 of 5". If the others answer as before, that gives away the missing miner's yes. Nobody was waiting, and it also silences that miner.
- **Should a waiting miner be refused another role?** Grace made a miner a new slip and used it herself. The admin was then allowed to make that account an officer, and with it Grace confirmed a miner whom she had made up.
- **Is a slip enough to answer for someone?** An officer who kept a slip until its miner was confirmed sent a reply as that miner. So did the admin, with no confirming.
- **Should an officer be able to choose who judges a fix?** A fix on 8 of 9 "worked" for good when Grace closed the next survey early, at 0 of 3 from a crew of 10. She could also drop a done fix while its survey was open.
- **Is it all right that last time can be missing, or change?** These are the open questions in NOTES.md. Of three surveys that asked before the upgrade and closed on one day, each says "No earlier figure". A closed survey's last time also changed when an earlier one closed.

### Smaller things
- A mine number with a slash, such as MCM/41001, is refused with "That isn't a valid name or email address." In Add a crew, that reads as if the miner's name were wrong.
- At 360 px, a miner's "Full ranking" tab is cut off. "Is the duct torn/kinked/disconnected/blocked/leaking?" makes the miner's form wider than the screen.

## 2027-01-09, a second review, of e614442
The code is as it was above, so I looked elsewhere, through the built server and in Chromium. I tried what ids, headers, live updates and a phone's storage give away, signing out with no signal, and forms whose record changes while they're open. I also tried printing, double clicks, odd figures, other time zones, damaged data files, two servers on one folder, and 60 surveys of 1,600 findings with 120 miners at once. I found three more bugs.

### Bugs, worst first
**1. One officer can read a miner's answers, after that miner's phone lost its signal.**
- Input: a miner answers nine questions on a shared phone. The server saves the reply, but the signal goes before the phone hears that. The miner presses Sign out, and closes the tab, though the page asks them to keep it open. Grace, an officer, later opens the site on that phone. It's signed out, but its local storage still has `stet:unsettled/ACCOUNT/KEY`, which names `/_calls/replies/send?stet-names=…`. She makes that account a new slip and signs in with it, unconfirmed. She then posts each possible list of answers to that address, with KEY as its `idempotency-key`.
- Right: the same refusal for every list. SPEC.md and rule 11 say that a miner's answers are never shown. Rule 22 says that nothing a waiting miner's account is refused depends on whether they replied. README.md lets only an admin, two officers or whoever runs the server work out a confirmed miner's answers, apart from what totals give away.
- Seen: 511 lists got 409 `key_reused`, and the miner's own got 200. That gave all nine answers in under 2 seconds, for each of three miners, while the survey was open. A reply's key also still worked after the close and a restart. It takes the phone and a browser's developer tools, and Stet's guide says that a key lasts a day. A reply that the phone heard back about left no key there.

**2. New slip throws away a change of work area or name, with no warning.**
- Input: on People, the admin presses Edit for a miner in South. They correct the name, choose North, and press New slip, which is just under those fields. They then press Make a slip, and Done.
- Right: the changes are saved, or the form stays open with them, or it warns first. Moving a miner and replacing their slip is one ordinary errand.
- Seen: the question speaks only of the password. The form closes, no notice appears, and the slip has the old name. The miner uses it, and is given South's form to answer. An officer's changes are lost in the same way.

**3. Fixes can show other engineers' fixes while it's filtered to one owner.**
- Input: Joseph follows "You have 2 open fixes" from his home screen. An officer gives both to Natasha, who already has one. He owns no others.
- Right: no fixes, or else the filter is shown as cleared. NOTES.md says that the list filters by owner.
- Seen: all three of Natasha's, under "Owner 1", even after a reload. The filter's menu lists Joseph by his account's id, as `m06649bd3…`.

### For the owner to decide
README.md or NOTES.md allows each of these. I tried them, and they could hurt someone.
- **Should one officer be able to rename areas in past results?** Grace swapped the names of North and South. February's place to visit then read South, whose crew had all said no, and so did North's fix. Nobody had to confirm it, and the fix's history has no line for it.
- **Should the log and the rising count tell who replied?** The log names the account and the time of each reply, even in an area with too few, and People's list gives an officer that account's miner. Grace also saw North's count go from 3 to 4 as one miner replied.

### Smaller things
- Disabling an account and enabling it again ends its unused slip. People still says "Slip not used yet", and nothing tells the officer to make another.
- A disabled engineer's place still says "natasha is going", until an officer releases it.
- A miner whom a confirmer has unticked is ticked again if the first officer moves them to another area.
- If "North" is typed in "Only ask in" but not picked from the list, the question is saved for every area.
- Add a crew keeps a CSV's quotes, so the miner on the line `"41002","Mutale Banda"` has to sign in with them.
- Printed results have "Raise a fix" under each finding.
