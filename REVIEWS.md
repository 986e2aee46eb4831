# Reviews

## 2027-01-09, of 4080945
I read all of the server and the page, and tried them in scenes, through the built server and in Chromium. That covered strangers, repeats, callers at once, a kill, an upgrade from before fixes, stale screens, lost replies, shared phones, midnight, old slips, odd text and dates, 1,600 findings, 4,000 accounts and a pasted crew of 150. I found three bugs. No count, median, ranking or change was wrong.

### Bugs, worst first
**1. One safety officer can read another person's prediction.**
- Input: Joseph, Natasha and Peter predict 20, 77 and 5 for North. Four miners reply, and the survey closes. The admin makes Natasha a miner. Grace, an officer, makes her a new slip, uses it, and opens the results as Natasha, whom nobody has confirmed.
- Right: only the median, 20%. Rule 7 says that nobody is shown another person's prediction. README.md lets only an admin see one in this way, and its limits on an officer's slip all need a second person to confirm it.
- Seen: "Predicted 20% · Crew 100% (4 of 4) · You said 77%".

**2. One stray key or click throws away an engineer's note about a fix.**
- Input: on Fixes, Joseph presses Mark done and types a note. He then presses Escape, or clicks beside the dialog, and presses Mark done again.
- Right: the note is still there, or he's asked first. It can have 2,000 characters. NOTES.md says that an engineer's unsaved notes are kept until they sign out, and README.md said that what an engineer has typed survives a stray key.
- Seen: the dialog closes with no warning, the field is empty, and the text is nowhere on the page. Escape does the same in Raise a fix. After a reload or Back, a notice does show the text.

**3. A space that nobody can see makes a different question, so last time and a verdict are missed.**
- Input: February asked North "Does the air feel still?", and 8 of 9 said yes. A fix on that, with a target of 30, is done. March asks the same with two spaces before "still", and closes with 0 of 10.
- Right: February, 88.9% (8 of 9) and a change of −88.9, and the fix has worked. The two questions are drawn letter for letter alike, so nothing was reworded. Rule 24 goes by what the editor refuses as a repeat, but a survey has "none twice", so it should refuse this.
- Seen: "No earlier figure", and the fix stays done with no verdict. The editor also took "Is it too hot?" four times in one survey: plain, with two spaces, with a line break and with a no-break space. The miner's form showed four questions that look the same. "North Face" can be added twice as a work area in the same way.

### For the owner to decide
README.md or NOTES.md allows each of these. I tried them, and they could hurt someone.
- **Should taking away a miner's area need a second person?** After a survey with 3 of 5, Grace alone took away one miner's area and asked again. The results showed 2 of 4 beside "Last time: 3 of 5". If the others answer as before, that gives away the missing miner's yes. Nobody was waiting, and it also silences that miner.
- **Should a waiting miner be refused another role?** Grace made a miner a new slip and used it herself. The admin was then allowed to make that account an officer, and with it Grace confirmed a miner whom she had made up.
- **Is a slip enough to answer for someone?** An officer who kept a slip until its miner was confirmed sent a reply as that miner. So did the admin, with no confirming.
- **Should an officer be able to choose who judges a fix?** A fix on 8 of 9 "worked" for good when Grace closed the next survey early, at 0 of 3 from a crew of 10. She could also drop a done fix while its survey was open.
- **Is it all right that last time can be missing, or change?** These are the open questions in NOTES.md. Of three surveys that asked before the upgrade and closed on one day, each says "No earlier figure". A closed survey's last time also changed when an earlier one closed.

### Smaller things
- A mine number with a slash, such as MCM/41001, is refused with "That isn't a valid name or email address." In Add a crew, that reads as if the miner's name were wrong.
- At 360 px, a miner's "Full ranking" tab is cut off. "Is the duct torn/kinked/disconnected/blocked/leaking?" makes the miner's form wider than the screen.
