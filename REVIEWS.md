# Reviews

## 7 January 2027, at 7e62242
I ran the built program in a terminal, with a time zone that put midnight seconds away, and tried a few cases on the simulated machine too. I tried midnight with a full disk, a missing folder, a stopped process and files that someone else had changed. I also tried links, a pipe and a folder named as notes, a note cut short, control characters and other scripts, screens down to 1 by 1, ten unusual keys as switches, and ten years of notes with 2,000 lines in each of the latest 30. That started in under 2 s, and its memory held steady over 12 turns of the day. There was no panic.

### Bugs
**1. After a passing disk fault, his old note replaces an assistant's later correction, with no press.**
- Input: start on Thursday with its note saved as "Give 5 ml at 8.", and press nothing. Someone changes the file to "Give 2.5 ml at 8." The disk is full at midnight, and has room again a minute later.
- Right: Thursday's file still says 2.5 ml, and his version is in a .bak, as happens with no fault. NOTES.md: "If they changed it and he has no unsaved changes, quitting or turning the day leaves their version in place."
- Seen: the title changes to "not saved", though he changed nothing. Once there's room, Thursday's file goes back to "Give 5 ml at 8.", the correction is moved to the .bak, and Friday's Lines… offers only the 5 ml. The notice does name the .bak. The same happens if the folder is away at midnight and comes back, or if Save and quit fails once and he chooses it again.

**2. Lines… offers an old dose if yesterday's note is corrected after today's was opened.**
- Input: Thursday's note says "Give 5 ml at 8." Leave the program to turn to Friday. Then change Thursday's file to "Give 2.5 ml at 8.", wait, and open Lines….
- Right: "Give 2.5 ml at 8." is offered, and the 5 ml isn't. That's rule 9 in NOTES.md, and README.md says that an older dose is gone once yesterday's note has the new one.
- Seen: only "Give 5 ml at 8." is offered, with no warning, though no file has it any more. Choosing Today doesn't help. The day now opens at midnight, so this covers any correction made in the night or the morning. It also covers one made on Thursday evening, if he had left Friday's note open.

### For the owner to decide
These follow the written rules, or no rule covers them, but each could hurt him. I saw them all.
- **Midnight makes a slip permanent.** The saved note is "Insulin". He chooses Erase word by mistake, and doesn't save. At midnight the empty note is saved, with no .bak, and Undo has nothing to take back. Half an instruction is saved in the same way. Should a turn that he didn't choose keep the version that it replaces?
- **A note written for today after midnight isn't shown.** Someone writes "Dentist at 10." in Friday's file once Friday is open. The title goes on saying "empty", even after he chooses Today. His first save moves their text to a .bak, and says so.
- **Spacing or punctuation lets an old dose through.** After a note with "Give 5 ml at 8.", an older "Give 2.5ml at 8." is still offered, and so is "Give  2.5 ml at 8." with two spaces, which choosing Space after a predicted word gives. "Don’t give over 20 ml." also outlives "Don't give over 10 ml."
- **An old draft outranks a corrected file.** If yesterday has a draft with 5 ml, and its file was later changed to 2.5 ml, only the 5 ml is offered. The notice says just that the day is still not saved.
- **A press that wakes the computer in mid-row writes in yesterday's note.** It chooses what was highlighted the night before, and the turn then saves that.
- **A clock that was once ahead stops the turning.** It jumps to 28 January for a minute, and is put right. Next morning the note for the 28th is still open, and the ticket's rule keeps it open until then, despite rule 12.
- **One bad file can hold him on the old day.** If today's file isn't UTF-8, such as "Café" from an older editor, the switches can't open it or get past it. If the open note's file is a link, even within the folder, it opens but can never be saved, so the day never turns. Both are reported on the screen. But while today's file can't be opened, the retries wipe the notice that an assistant's version of the old note was moved to a .bak.
- **The doses that README.md warns of are as it says:** a predicted 1 and a spelled 0 give "1 0", and a predicted Give and .5 give "Give.5".
