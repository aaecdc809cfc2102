# Reviews
Since these were written, bugs 1, 2, 3 and 5 have been fixed, and so have "Midnight makes a slip permanent" and "Save and quit replaces a correction without a word". Bug 4 and the other cases are open.

## 7 January 2027, at 7e62242
I ran the built program in a terminal, with a time zone that put midnight seconds away, and tried a few cases on the simulated machine too. I tried midnight with a full disk, a missing folder, a stopped process and files that someone else had changed. I also tried links, a pipe and a folder named as notes, a note cut short, control characters and other scripts, screens down to 1 by 1, ten unusual keys as switches, and ten years of notes with 2,000 lines in each of the latest 30. That started in under 2 s, and its memory held steady over 12 turns of the day. There was no panic.

### Bugs
**1. After a passing disk fault, his old note replaces an assistant's later correction, with no press.**
- Input: start on Thursday with its note saved as "Give 5 ml at 8.", and press nothing. Someone changes the file to "Give 2.5 ml at 8." The disk is full at midnight, and has room again a minute later.
- Right: Thursday's file still says 2.5 ml, and his version is in a .bak, as happens with no fault. NOTES.md: "If they changed it and he has no unsaved changes, quitting or turning the day leaves their version in place."
- Seen: the title changes to "not saved", though he changed nothing. Once there's room, Thursday's file goes back to "Give 5 ml at 8.", the correction is moved to the .bak, and Friday's Lines… offers only the 5 ml. The notice does name the .bak. The same happens if the folder is away at midnight and comes back, or if Save and quit fails once and he chooses it again.

**2. Lines… offers an old dose if yesterday's note is corrected after today's was opened.**
- Input: Thursday's note says "Give 5 ml at 8." Leave the program to turn to Friday. Then change Thursday's file to "Give 2.5 ml at 8.", wait, and open Lines….
- Right: "Give 2.5 ml at 8." is offered, and the 5 ml isn't. That's rule 9 in NOTES.md, and README.md says that an older dose is gone once yesterday's note has the new one.
- Seen: only "Give 5 ml at 8." is offered, with no warning, though no file has it any more. Choosing Today doesn't help. The day now opens at midnight, so this covers any correction made in the night or the morning. It also covers one made on Thursday evening, if he had left Friday's note open.

### For the owner to decide
These follow the written rules, or no rule covers them, but each could hurt him. I saw them all.
- **Midnight makes a slip permanent.** The saved note is "Insulin". He chooses Erase word by mistake, and doesn't save. At midnight the empty note is saved, with no .bak, and Undo has nothing to take back. Half an instruction is saved in the same way. Should a turn that he didn't choose keep the version that it replaces?
- **A note written for today after midnight isn't shown.** Someone writes "Dentist at 10." in Friday's file once Friday is open. The title goes on saying "empty", even after he chooses Today. His first save moves their text to a .bak, and says so.
- **Spacing or punctuation lets an old dose through.** After a note with "Give 5 ml at 8.", an older "Give 2.5ml at 8." is still offered, and so is "Give  2.5 ml at 8." with two spaces, which choosing Space after a predicted word gives. "Don’t give over 20 ml." also outlives "Don't give over 10 ml."
- **An old draft outranks a corrected file.** If yesterday has a draft with 5 ml, and its file was later changed to 2.5 ml, only the 5 ml is offered. The notice says just that the day is still not saved.
- **A press that wakes the computer in mid-row writes in yesterday's note.** It chooses what was highlighted the night before, and the turn then saves that.
- **A clock that was once ahead stops the turning.** It jumps to 28 January for a minute, and is put right. Next morning the note for the 28th is still open, and the ticket's rule keeps it open until then, despite rule 12.
- **One bad file can hold him on the old day.** If today's file isn't UTF-8, such as "Café" from an older editor, the switches can't open it or get past it. If the open note's file is a link, even within the folder, it opens but can never be saved, so the day never turns. Both are reported on the screen. But while today's file can't be opened, the retries wipe the notice that an assistant's version of the old note was moved to a .bak.
- **The doses that README.md warns of are as it says:** a predicted 1 and a spelled 0 give "1 0", and a predicted Give and .5 give "Give.5".

## 7 January 2027, at b9a789b
The code is the same as in the review above, so its two bugs are still open. I left midnight alone, and ran the built program in a terminal. I tried presses timed to the end of a step, held switches, stray keys, odd values of `--hold`, four signals with and without room for a draft, and pipes in place of the terminal. I also tried a folder that's a link, is inside another or is replaced while in use, one note pasted into another, odd ways to write a dose, and the cursor inside accents and emoji. With an open note of 180 KB, a press was answered in about 20 ms, and with 1.2 MB in about 110 ms. There was no panic.

### Bugs
**3. With Escape as a switch, a press near the end of a step gets the next choice.**
- Input: `--choose escape`, at the usual pace and hold. Yesterday's note has the lines "Give 2.5 ml.", "Give 2.5 ml." and "Give 25 ml.", and today's is "Give ". Choose the row of words, and press again 30 ms before the highlight would leave 2.5.
- Right: "Give 2.5 ", which is what Space gives with the same timing. Rule 2 in NOTES.md says that he gets the one that's highlighted, and README.md allows the next one only "within about 3 ms of a step", or with a stall or a lagging terminal.
- Seen: "Give 25 ", with no warning, in six runs of six. The bottom line said "[escape] 2.5" when the key was sent. On the rows, all 15 presses made 15 to 45 ms before a step got the next row, and those at 70 ms were right. Space was right even at 8 ms. `--back escape` is as late: pressed just before a row gives up, at "leave the row", it leaves the whole page.

**4. Once the folder has been replaced, a second copy starts in it, and unsaved writing is lost.**
- Input: today's note is saved as "Tea". While the program runs, replace the folder with a copy of itself, as restoring a backup does. Start the program again in another terminal. Write "!" in the first and "?" in the second. End the first with SIGTERM, and choose Save and quit in the second.
- Right: the second is refused with "it's already running in that folder", or else "Tea!" is kept somewhere. NOTES.md: "Only one copy of the program runs in a folder at a time", and rule 5.
- Seen: both run, and write the same draft. At the end the file says "Tea?", and "Tea!" is in no draft or .bak and wasn't printed. Neither copy gave a warning.

### For the owner to decide
These follow the written rules, or no rule covers them, but each could hurt him. I saw them all.
- **Save and quit replaces a correction without a word.** He has an unsaved change, and an assistant corrects the file from 5 ml to 2.5 ml. Save and quit puts the 5 ml back and moves the correction to a .bak. Save would say so, but here the notice is never drawn, and nothing is printed. Nor is he told when it's his own version that goes to the .bak.
- **A held switch writes words if the keyboard repeats slowly.** With a repeat every 250 ms and the usual hold, holding Space for 4.5 s wrote "Give 5 ml ". At 180 ms it wrote nothing. README.md mentions only the repeat delay, and he may well have a slow rate set.
- **An assistant's tick brings an old dose back.** If yesterday's line has become "Give 5 ml at 8. - done", an older "Give 2.5 ml at 8." is offered beside it, and is the one that looks like his own. So it is if a word processor's line break (a vertical tab or U+2028) comes before yesterday's line, though the note shows that as a line of its own.
- **A dose that he has just changed is still offered.** Yesterday has "Give 5 ml at 8." and "Give 10 ml at 20:30.", and today he writes "Give 2.5 ml at 8." The top line on offer is then "Give 5 ml at 8.", as README.md warns.
- **Looking at a day that has a draft saves the draft.** Yesterday's file has two whole instructions, and a draft says "Give 2". After "Still not saved", he chooses Day before and then Today. The file now says "Give 2", and the old one is in a .bak, which the notice names. He can't decline a draft, or see the file behind it.
- **Ctrl-C can lose a note that's called saved.** He saves, someone removes the file, and the title still says "saved". After Ctrl-C the text is in no file and isn't printed.
- **A private note's copies aren't private.** With the note's file at mode 600, its draft and its .bak are made at 644, under the usual umask.
- **A pasted note brings its count.** If a whole saved note is pasted below another's count of 6, its own count of 40 becomes the note's. "Presses saved by prediction: 6" becomes text, and is offered in Lines… the next day.

### Found by the gate, and fixed
**5. Presses that waited while the day turned could write a word.**
- Input: ten years of notes, `--hold 0s` and a busy machine. Just after midnight, press four times at rest, 20 ms apart, as test/new_day.py does.
- Right: the first press turns the day, and the others are ignored, by rule 2.
- Seen: a predicted word that was never shown was written in today's note, in 12 of 24 runs with eight copies running at once.

The review couldn't land while that script failed, so this one was fixed, in a commit of its own. Bugs 1 to 4 are still open.
